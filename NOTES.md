# Notes

## Open questions about the spec

- Is rule 22 to hold where static keeps a real equation below the evidence threshold? That can
  happen if all of its bits are slow, if half of the recording is silent, or in the shortest
  recordings with 1% noise or more. The ticket keeps the threshold, and static as noise. So we keep
  rule 3, and drop that equation.

## Rules that must always hold

1. The pass count beside an equation is exact: I get the same number if I count by hand, over the
   held-out frames that aren't left out. With `--follow`, the printed width and sync word give me
   the same locks by hand, and the same pass counts over them.
2. No bit that was used to find an equation is used for its pass count. The search may know the
   locks, but the sync word and the width come from the searched bits alone.
3. I'm never told of a code that doesn't clear the evidence threshold. Noise has no code, even if
   it's lopsided or has silent gaps.
4. Constant padding is never passed off as parity.
5. A block code under light noise is found, with its width, alignment and interleaving. With a sync
   word it's found whole, even with rare flags or a counter in it, or bursts no longer than its
   depth.
6. Mending flips a bit only if that bit alone explains every failed equation of its codeword, so a
   codeword with one error or none is never made worse.
7. My recording is never overwritten, even with `--replace`, however it's opened or renamed. The
   exception is a file that's trimmed, converted or joined to another on its way into a pipe.
8. An equation that fails far more often than my recording's noise can account for is never
   reported, and never changes a bit.
9. What the data does from frame to frame never widens a frame that a sync word and a code mark.
   There are two exceptions, for frames that can't be told from one long header, where a code's bits
   change in just one of every few frames. One is a sync word that's a preamble, or other fill that
   repeats within the frame. The other is a sync word of under 16 bits, when every second frame is
   fixed, the code needs a bit that takes turns, and the fixed bits are one run that the sync word
   doesn't begin.
10. Where the frame has a sync word, silence is never evidence for or against an equation or a
    constant, and is never mended.
11. Looking for silence never changes the answer for a recording that has none.
12. A code with a sync word is found under light noise that strikes only ones or only zeros, as it
    is under even noise.
13. While dropouts spoil no sync bit in more than one frame in 25, no sync bit is in an equation.
14. Where two starts fit the same equations and no sync word decides, I'm never given the one that
    fails more on the searched bits.
15. With locks, no bit outside them counts for or against an equation, or is ever changed.
16. Following never makes a code out of static, slips or inversions.
17. With `--follow`, a sync word of 16 bits or more is found, with its code, under light noise, with
    a slip every 50 frames, or with two thirds of the recording static. That takes as many locked
    frames as a steady recording needs.
18. With `--follow`, up to 128 bits of plain padding or preamble beside a sync word of 16 bits or
    more cost me neither the word nor the code, through slips, inversions and static.
19. After any run with `--replace`, even one that fails or is stopped, the file is either just as it
    was or the whole new mended copy, and never a part or a mix.
20. With `--replace`, the copy that's saved and the report are just those that I'd get with a new
    file's name.
21. Fixed fill in a frame whose width is tried never gives me a false code, or changes a bit of a
    clean recording.
22. With static on up to a twentieth of my recording, at its ends or in one fade, a code with a sync
    word is found whole under light noise, and no sync bit is in an equation.

The owner has accepted some limits of these, which README.md states. Rule 13 needs a sync word that
clears the threshold. Rules 5 and 12 give way to judging an equation by the most reliable ones,
unless the sync word shows bursts. Rule 14 only chooses among starts, and not among widths. A piece
of the word that recurs in each half or third can narrow the frame. A lock runs on through slips
that cancel within three frames. A long tone that fits a preamble is locked onto, which can cost the
word or the code. Rules 2 and 4 outrank rule 5 if a counter's top bit changes only where the
stretches do. Rule 9 outranks rule 21 if the fill's pattern is a whole narrow frame. The rest are
README.md's limits on flags, counters, bursts and fill, and its ways to get a wrong code, or none.

## Other rules

- The same recording and options always give the same report.
- A run of equal bits that comes back at an exact period is padding, and not silence, if that period
  is among the widths tried.
- The searched bits alone decide whether there's a sync word. So a report can have a "Silence" line,
  or be judged for uneven noise, and show no whole sync word.
- In bursts of about one frame the sync word may not be seen, and its bits may then be reported as a
  code. That's a stated limit of rules 4 and 10.
- A sync word that static keeps below the threshold still settles the width, the silence and which
  bits an equation takes. Of the starts that then fit equally well, the one that's shown goes by just
  the constants that clear the threshold on the searched frames.
- With `--follow`, the frame is the narrowest that shows the sync word, even if uncoded data takes
  turns. If that word is short or a preamble, and a multiple of the frame has a longer one, the
  rules for a steady recording choose. So rule 9 outranks rules 17 and 18. But a piece of a longer
  word's preamble marks no frame, if that word leaves fewer bits for data than such a frame has.
- Of several fixed fields, the one that's locked onto is the one at which a steady frame would
  soonest begin. A frame that's all fixed is its own sync word, from any of its bits, unless the
  bits outside its locks show a code.
- A better fit only rules out a hit if the recording has room for the whole word there.
- No equation is hunted for in a locked frame beside a missed hit. Such frames are still counted,
  judged and mended.
- With locks, frames are compared at as many distances as in a steady recording of that size, and
  the ends of the locks count as gaps.
- A locked frame is silent if it has a bit in a long run, even one that's mostly outside the lock.
- If there are locks, they're reported with their width, even when nothing clears the threshold.
- A reading that's repeated in several frames, or a message that loops, may be reported as a code.
- The frame is the shortest one that repeats. Codewords with nothing between them are a frame each.
- If bits depend on one another at every alignment of the best width, as slow data makes them, a
  width that shows a sync word is preferred. A word that's inverted in every second frame is missed.
- Starts are compared by the total failures of the equations, as they're written for the start
  that's shown, in the searched frames. Starts that give each equation the same bits count as one.
  A sync word decides only if the frame begins at it, and then not between two that are as long.
- Of the alignments that fit equally well, the one that's shown begins at the longest sync word (7
  or more constant bits, with both values), or else just after the longest padding, or else just
  after a parity bit.
- A tie between one frame's data and the next's doesn't move the frame off its sync word, if the
  equation holds as well within one frame, or if its bits repeat within 16 frames.
- Padding with no parity is reported, but counts as no code.
- If bits depend on one another at every alignment, and no padding marks a frame, the report says
  so, and counts that as no code.
- An equation whose bits hardly change, or repeat within 16 frames as a short counter's do, isn't
  reported as parity, given about 1,000 frames. Where gaps leave few pairs of frames at some
  distance, that distance only counts against an equation if its bits repeat there.
- The sync word shows bursts if an eighth of its errors in the searched frames come in single runs
  that have both values. Dropouts and static aren't bursts.
- To see whether there's a sync word, ones and zeros are each given their own noise. But a rare flag
  that's in a code doesn't make a sync word of the plain padding beside it.
- Rare flags in or beside a sync word aren't reported as parity if they only change together, in one
  run of equal bits, since a dropout does just that.
- Uncoded data that takes turns doesn't widen a frame if silences that are too short for the wider
  frame would cost it its sync word, or make a code for it.
- If the bursts between silences are too brief to search, the report has their sync word, any other
  constants, and no code.
- Mending leaves alone the partial frames at each end, and a codeword's errors in any group of 64
  frames where one of its equations fails more than 21 times. Frames that are left out keep their
  places in those groups, and never fail. The groups start afresh with each lock.
- The mended copy of a text recording keeps its white space. If it can't be saved, no report is
  printed.
- `--replace` only replaces an ordinary file that I may write, and not a folder, a pipe or a device.
  A symbolic link stays, and the file that it leads to is replaced or made.
- A file that takes the recording's name during the run is refused too.
- After a pipe, a file that's already just like the mended copy isn't written again, if there was
  nothing to mend.
- A file that can't be replaced, or is the recording, is only refused once a code has been found.
  With no code, I get the report and exit code 1, whatever `--mended` names.
