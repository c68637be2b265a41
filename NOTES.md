# Notes

## Open questions about the spec

- The spec gives no file format. The command reads text of `0` and `1`, or packed bytes.
- The spec gives no evidence threshold. Ours is in README.md.
- "Block length" is taken to mean a block code in frames of one fixed width, in a recording that
  never drops or repeats a bit. Should convolutional codes, or bit slips, be handled too?
- The spec mends by "the equations", so a wrong bit of padding is left as it is. Should it be mended?

## Rules that must always hold

1. The pass count beside an equation is exact: I get the same number if I count by hand.
2. No bit that was used to find an equation is used for its pass count.
3. I'm never told of a code that doesn't clear the evidence threshold. Noise has no code, even if
   it's lopsided or has silent gaps.
4. Constant padding is never passed off as parity.
5. A block code under light noise is found, with its width, alignment and interleaving.
6. Mending flips a bit only if that bit alone explains every failed equation of its codeword, so a
   codeword with one error or none is never made worse.
7. My recording is never overwritten.
8. An equation that fails far more often than my recording's noise can account for is never
   reported, and never changes a bit.
9. What the data does from frame to frame never widens a frame that a sync word and a code mark.

## Other rules

- The same recording and options always give the same report.
- The frame is the shortest one that repeats. Codewords with nothing between them are a frame each.
- Where a sync word and a block code both repeat at one of the widths tried, the frame is no wider
  than that. A code counts for this if one of its equations clears the evidence threshold on the
  searched bits.
- Of the alignments that fit equally well, the one that's shown begins at the longest sync word (7
  or more constant bits, with both values), or else just after the longest padding, or else just
  after a parity bit.
- With two or more codewords, the interleaving depth is the largest step that divides every distance
  between two bits of the same codeword, or the most codewords under way at once if that's larger.
- Padding with no parity is reported, but counts as no code.
- If bits depend on one another at every alignment, and no padding marks a frame, the report says
  so, and counts that as no code.
- An equation or a constant is taken for a habit of the payload, and left out, if either the padding
  or the most reliable parity equation shows too little noise to account for its failures. The
  searched bits and the held-out bits each have their say.
- "Dropped" counts the equations that only the held-out bits rule out. A bit that's left with no
  equation or constant is "Unchecked".
- An equation whose bits hardly change, or repeat within 16 frames as a short counter's do, isn't
  reported as parity.
- Mending leaves alone the partial frames at each end, and a codeword's errors in any group of 64
  frames where one of its equations fails more than 21 times.
- The mended copy of a text recording keeps its white space. If it can't be saved, no report is
  printed.
