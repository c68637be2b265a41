# Notes

## Open questions about the spec

None.

## Rules that must always hold

1. **Pass counts are exact.** I get the same number if I count by hand, over the held-out frames
   that aren't left out. With `--follow`, the printed width and sync word give me the same locks by
   hand, and the same pass counts over them.
2. **No bit that was used to find an equation is used for its pass count.** The search may know the
   locks, but the sync word and the width come from the searched bits alone.
3. **I'm never told of a code that doesn't clear the evidence threshold.** Noise has no code, even
   if it's lopsided or has silent gaps, and following makes none out of static, slips or inversions.
4. **Constant padding is never passed off as parity.** No sync bit is in an equation while dropouts
   spoil none in more than one frame in 25, or under the static that rule 5 allows. Fixed fill in a
   frame whose width is tried never gives me a false code, or changes a bit of a clean recording.
5. **A block code under light noise is found,** with its width, alignment and interleaving. With a
   sync word it's found whole, even with rare flags or a counter in it, bursts no longer than its
   depth, noise that strikes only ones or only zeros, or static on up to a twentieth of my
   recording, at its ends or in one fade.
6. **Mending flips a bit only if that bit alone explains every failed equation of its codeword,** so
   a codeword with one error or none is never made worse.
7. **My recording is never overwritten,** even with `--replace`, however it's opened or renamed. The
   exception is a file that's trimmed, converted or joined to another on its way into a pipe.
8. **An equation that fails far more often than my recording's noise can account for** is never
   reported, and never changes a bit.
9. **What the data does from frame to frame never widens a frame that a sync word and a code mark.**
   There are two exceptions, for frames that can't be told from one long header, where a code's bits
   change in just one of every few frames. One is a sync word that's a preamble, or other fill that
   repeats within the frame. The other is a sync word of under 16 bits, when every second frame is
   fixed, the code needs a bit that takes turns, and the fixed bits are one run that the sync word
   doesn't begin.
10. **Silence and the bits outside the locks are never evidence,** for or against an equation or a
    constant, and are never changed. Only a frame that has a sync word has silence.
11. **I'm never given the start that fails more** on the searched bits, where two starts fit the
    same equations and no sync word decides.
12. **With `--follow`, a sync word of 16 bits or more is found, with its code,** under light noise,
    through inversions, with a slip every 50 frames, or with two thirds of the recording static. Up
    to 128 bits of plain padding or preamble beside the word cost me neither. That takes as many
    locked frames as a steady recording needs.
13. **`--replace` is all or nothing.** After any run, even one that fails or is stopped, the file is
    either just as it was or the whole mended copy. That copy and the report are just those that I'd
    get with a new file's name.

README.md states the limits of these that the owner has accepted. Where two rules clash:

- The evidence threshold outranks rules 4 and 5. An equation that static keeps below it is dropped,
  and what rule 4 says of dropouts needs a sync word that clears it.
- Judging an equation by the most reliable ones (rule 8) outranks rule 5, unless the sync word shows
  bursts.
- Rules 2 and 4 outrank rule 5 if a counter's top bit changes only where the stretches do.
- Rule 9 outranks rule 4 if the fill's pattern is a whole narrow frame, and it outranks rule 12.

## Other rules

The frame:
- The frame is the shortest one that repeats. Codewords with nothing between them are a frame each.
- If bits depend on one another at every alignment of the best width, as slow data makes them, a
  width that shows a sync word is preferred. If no padding marks a frame, that counts as no code.
- Uncoded data that takes turns doesn't widen a frame if silences that are too short for the wider
  frame would cost it its sync word, or make a code for it.
- Starts are compared by the total failures of the equations, as they're written for the start
  that's shown, in the searched frames. Starts that give each equation the same bits count as one.
  A sync word decides only if the frame begins at it, and then not between two that are as long.
- Of the alignments that fit equally well, the one that's shown begins at the longest sync word, or
  else just after the longest padding, or else just after a parity bit. Under static, that goes by
  just the constants that clear the threshold on the searched frames.
- A tie between one frame's data and the next's doesn't move the frame off its sync word, if the
  equation holds as well within one frame, or if its bits repeat within 16 frames.

The sync word:
- The searched bits alone decide whether there's a sync word. So a report can have a "Silence" line,
  or be judged for uneven noise, and show no whole sync word.
- To see whether there's one, ones and zeros are each given their own noise.
- A sync word that static keeps below the threshold still settles the width, the silence and which
  bits an equation takes.
- It shows bursts if an eighth of its errors in the searched frames come in single runs that have
  both values. Dropouts and static aren't bursts.
- Rare flags in or beside a sync word aren't reported as parity if they only change together, in one
  run of equal bits, since a dropout does just that.

With `--follow`:
- The frame is the narrowest that shows the sync word, even if uncoded data takes turns. If that
  word is short or a preamble, and a multiple of the frame has a longer one, the rules for a steady
  recording choose. But a piece of a longer word's preamble marks no frame, if that word leaves
  fewer bits for data than such a frame has.
- Of several fixed fields, the one that's locked onto is the one at which a steady frame would
  soonest begin. A frame that's all fixed is its own sync word, from any of its bits, unless the
  bits outside its locks show a code.
- A better fit only rules out a hit if the recording has room for the whole word there.
- No equation is hunted for in a locked frame beside a missed hit. Such frames are still counted,
  judged and mended.
- Frames are compared at as many distances as in a steady recording of that size, and the ends of
  the locks count as gaps.
- A locked frame is silent if it has a bit in a long run, even one that's mostly outside the lock.
- If there are locks, they're reported with their width, even when nothing clears the threshold.

The report and the mended copy:
- The same recording and options always give the same report.
- Mending leaves alone the partial frames at each end, and a codeword's errors in any group of 64
  frames where one of its equations fails more than 21 times. Frames that are left out keep their
  places in those groups, and never fail. The groups start afresh with each lock.
- `--replace` only replaces a file that I may write. A symbolic link stays, and the file that it
  leads to is replaced or made.
- A file that takes the recording's name during the run is refused too.
- After a pipe, a file that's already just like the mended copy isn't written again, if there was
  nothing to mend.
- A file that can't be replaced, or is the recording, is only refused once a code has been found.
  With no code, I get the report and exit code 1, whatever `--mended` names.
