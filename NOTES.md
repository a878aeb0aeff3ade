# Notes

## Open questions
- The spec doesn't say how near "nearby" is, or how much closer "clearly closer" is. Both are
  options, with defaults that suit blocks about 40 units tall.
- Should a displaced block stay near, or stay clear of other blocks, when it can't do both? It
  stays near, and is drawn in front.
- Should a C-shaped block that's dropped into a stack always wrap the rest? Here the person chooses:
  lining up its top inserts it, and lining up its mouth wraps.

## Rules that must always hold
1. A block never ends up inside or below itself.
2. A value never sits in a socket of the wrong type, and blocks only join where their shapes fit.
3. Dragging never loses a block, or makes a second one.
4. A block that I displace is reattached, or set down near where it was.
5. The preview only changes when another connection is clearly closer, or it goes out of reach.
6. Letting go does just what the preview showed.
7. Canceling a drag leaves everything as it was.
