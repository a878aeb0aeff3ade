# Notes

## Open questions
- The spec doesn't say how near "nearby" is, or how much closer "clearly closer" is. Both are
  options, with defaults that suit blocks about 40 units tall.
- Should a displaced block stay near, or stay clear of other blocks, when it can't do both? It
  stays near, and is drawn in front.
- Should a C-shaped block that's dropped into a stack always wrap the rest? Here the person chooses:
  lining up its top inserts it, and lining up its mouth wraps.
- What should a drop do if it would put a stack's corner beyond ±1 billion? It's refused, and the
  drag goes on. It could pull the stack back to the edge instead, but not where the marker showed.
- Should nesting have a limit? It has none, so a nest that's too deep for the stack panics. That
  matters if an editor loads files from strangers, or runs in a browser. A limit would be an option,
  and would refuse some adds and drops.

## Rules that must always hold
1. A block never ends up inside or below itself.
2. A value never sits in a socket of the wrong type, and blocks only join where their shapes fit.
3. Dragging never loses a block, makes a second one, or changes a shape or a label.
4. A block that I displace is reattached, or set down near where it was.
5. The preview only changes when another connection is clearly closer, or it goes out of reach.
6. Letting go does just what the preview showed, unless it's refused.
7. Canceling a drag leaves everything as it was, and so does a call that fails.
8. A drag holds just the block that I chose, with everything inside and below it.
9. I'm offered every connection that fits, and no other.
10. A drag leaves alone every stack that it doesn't lift from or join.
11. Whatever I save can be loaded again.

## Other rules
- A value lines up with a socket by the middle of its left edge, and a command by its top left
  corner. To go above a stack, the bottom of the held blocks lines up with its top.
- Any empty mouth of the first held block can wrap a block and all below it. It lines up half a mouth
  below that block's corner. A hat only wraps a whole stack, and a value never wraps.
- Distances are measured as if there were no marker. Of two equally near connections, the one that's
  drawn later wins. A connection that's hidden behind another stack is still offered.
- A drag starts by previewing the connection that the block had. Until the preview first changes,
  being near where the block was keeps that connection too. That matters for a tall value, whose
  socket shrinks without it.
- A click changes no connection. But any `drag_to`, even to the same point, lets a loose stack snap
  to a connection in reach.
- A displaced command goes below the last dropped block. If that's a cap, it goes in the cap's first
  empty mouth. A displaced value goes in the first empty socket that takes it, in reading order,
  anywhere in the dropped expression. Failing those, it's bumped.
- A bumped stack slides right or down, whichever is shorter, until it's `bump_gap` clear of every
  block. If that's farther than `bump_range`, it only moves by the gap.
- A stack stays still when blocks go on top of it or around it.
- The stack that's dropped or joined comes to the front, and a bumped one goes in front of that.
- Types match by their exact names, with no subtypes. A socket that lists none takes nothing.
- There's one drag at a time. During it, adding, removing and changing a label are refused.
- A stack that's added doesn't snap, and an id that's already on the workspace is refused.
