# Notes

## Rules that must always hold
1. A block never ends up inside or below itself.
2. A value never sits in a socket of the wrong type, and blocks only join where their shapes fit.
3. Dragging or taking out a block never loses a block or a default, makes a second one, or changes a
   shape or a label. Each is still on the workspace or is handed back to me, just once. A default
   stays in its socket, so when I uncover it, it has the same id and the labels that I last gave it.
4. Dragging or taking out a block leaves alone every stack that it doesn't take blocks from or join.
5. A block that I displace is reattached, or bumped to near where it was. A bumped stack that isn't
   reported as crowded was set down the bump gap clear of every other block.
6. A drag holds just the block that I chose, with everything inside and below it. Choosing a default
   chooses the block that owns its socket.
7. I'm offered every connection that fits, and no other. Once I've dragged away from where I began,
   lining up exactly with one previews it, whichever way I came, and even if its point is just where
   I began. The only exception is where connections found no room, and one of those may be
   impossible to preview.
8. The preview only changes when another connection is clearly closer, or it goes out of reach.
9. A click changes no connection, even if my hand moves by as much as the switch margin, and even if
   the reach is less than that.
10. Letting go does just what the preview showed, unless it's refused.
11. Canceling a drag leaves everything as it was, and so does a call that fails.
12. Whatever I save can be loaded again.
13. A socket with a default never looks empty, and never shows both the default and a value.

## Other rules
These are the ones that neither SPEC.md nor README.md gives.

### Lining up
- A value lines up with a socket by the middle of its left edge, and a command by its top left
  corner. To go above a stack, the bottom of the held blocks lines up with its top.
- Any empty mouth of the first held block can wrap. It lines up half a mouth below the corner of the
  block that it wraps. A hat only wraps a whole stack, and a value never wraps.
- A socket that lists no types takes nothing.
- Distances are measured as if there were no marker. A connection that's hidden behind another stack
  is still offered.
- Connections that don't wrap get their points before those that do. Within each of those groups the
  front stack goes first, and within a stack they go in drawing order, by the block that they're on.
  For one block, that's above it, around it by each held mouth, its sockets and mouths, and then
  below it. A connection that finds no room crowds no other.
- Of two equally near connections, one that found room wins, or else the one that's drawn later.

### Dropping
- A displaced command goes below the last dropped block. If that's a cap, it goes in the cap's first
  empty mouth.
- A displaced value goes in the first socket that takes it and has neither a value nor a default, in
  reading order, anywhere in the dropped expression. Failing that, it covers the first showing
  default there whose socket takes it.
- The stack that's dropped or joined comes to the front, and a bumped one goes in front of that.

### Defaults
- A default's id stays in use while it's hidden. It's freed when the default is replaced or cleared.
  Removing or taking out a block frees the id of every block and default that's handed back.
- A showing default is laid out as a value would be there, and a covered one takes no room.
- In a drag, an uncovered default shows whenever its socket isn't previewed, and distances are
  measured with it showing.
- Clearing a socket that has no default does nothing.

### Taking out one block
- The blocks that were below it follow the commands that take its place, or are bumped if those end
  in a cap. If no mouth is filled, they just move up.
- A value's first operand is the first ordinary value in its own sockets. If that doesn't fit in its
  place, it's bumped with the other operands, even if a later one would fit, and the socket is left
  empty or shows its default. The commands in a value's mouth are always bumped.
- Leftovers are bumped once the gap has closed, each starting from where it was before the call.
- Leftovers are bumped in reading order, so any that were below the block come last. Each keeps
  clear of those that were bumped before it, and goes in front of them. A crowded one may cover an
  earlier leftover, whose own report doesn't change.
- A stack is gone if nothing is left of it, and nothing snaps.
