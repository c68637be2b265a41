# Notes

## Open questions about the spec

- The spec gives no file format. The command reads text of `0` and `1`, or packed bytes.
- The spec gives no evidence threshold. Ours is in README.md.
- "Block length" is taken to mean a block code in frames of one fixed width, in a recording that
  never drops or repeats a bit. Should convolutional codes, or bit slips, be handled too?

## Rules that must always hold

1. The pass count beside an equation is exact: I get the same number if I count by hand.
2. No bit that was used to find an equation is used for its pass count.
3. I'm never told of a code that doesn't clear the evidence threshold. Noise has no code, even if
   it's lopsided or has silent gaps.
4. Constant padding is never passed off as parity.
5. A block code under light noise is found, with its width, alignment and interleaving.
6. Mending flips a bit only if that bit alone explains every failed equation of its codeword, so a
   codeword with one error or none is never made worse.
7. My recording is never overwritten.
