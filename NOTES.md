# Notes

## Rules that must always hold
1. A block never ends up inside or below itself.
2. A value never sits in a socket of the wrong type, and blocks only join where their shapes fit.
3. Dragging or taking out a block never loses a block or a default, makes a second one, or changes a
   shape or a label. Each is still on the workspace or is handed back to me, just once. A default
   stays in its socket, so when I uncover it, it has the same id and the labels that I last gave it.
4. Dragging or taking out a block leaves alone every stack that it doesn't take blocks from or join.
5. A block that I displace is reattached, or bumped to near where it was. A bumped stack that isn't
   reported as crowded was set down the bump gap clear of every other block.
6. A drag holds just the block that I chose, with everything inside and below it. Choosing a default
   chooses the block that owns its socket.
7. I'm offered every connection that fits, and no other. Once I've dragged away from where I began,
   lining up exactly with one previews it, whichever way I came, and even if its point is just where
   I began. The only exception is where connections found no room, and one of those may be impossible
   to preview.
8. The preview only changes when another connection is clearly closer, or it goes out of reach.
9. A click changes no connection, even if my hand moves by as much as the switch margin, and even if
   the reach is less than that.
10. Letting go does just what the preview showed, unless it's refused.
11. Canceling a drag leaves everything as it was, and so does a call that fails.
12. Whatever I save can be loaded again.
13. A socket with a default never looks empty, and never shows both the default and a value.

## Other rules
- How near "nearby" is, and how much closer "clearly closer" is, are options. Their standard values
  suit blocks about 40 units tall.
- A value lines up with a socket by the middle of its left edge, and a command by its top left
  corner. To go above a stack, the bottom of the held blocks lines up with its top.
- Any empty mouth of the first held block can wrap a block and all below it. It lines up half a mouth
  below that block's corner. A hat only wraps a whole stack, and a value never wraps.
- The person chooses whether a C-shaped block that's dropped into a stack wraps the rest. Lining up
  its top inserts it, and lining up its mouth wraps.
- Distances are measured as if there were no marker. Of two equally near connections, one that found
  room wins, or else the one that's drawn later. A connection that's hidden behind another stack is
  still offered.
- Connections get their points in drawing order by the block that they're on. For one block, that's
  above it, around it by each held mouth, its sockets and mouths, and then below it.
- A drag starts by previewing the connection that the block had. Until the preview first changes,
  being near where the block was keeps that connection too. That matters for a tall value, whose
  socket shrinks without it. But once the drag is more than a click, it gives way to lining up exactly
  with another connection that found room.
- A drag is a click until the blocks have been more than `switch_margin` from where they were. Till
  then the preview doesn't change, even if `reach` is less than that. So a whole stack previews
  nothing, and a drop sets it down loose where it's held. Afterward it snaps as usual, even back at
  its starting point.
- A displaced command goes below the last dropped block. If that's a cap, it goes in the cap's first
  empty mouth. Failing those, it's bumped.
- A displaced value goes in the first socket that takes it and has neither a value nor a default, in
  reading order, anywhere in the dropped expression. Failing that, it covers the first showing
  default there whose socket takes it. Failing both, it's bumped.
- A bumped stack slides right or down, whichever is shorter, until it's `bump_gap` clear of every
  block. If that's farther than `bump_range`, it only moves by the gap, since staying near wins
  over staying clear. It's then crowded, even if it happens to land clear.
- A drop that would put a stack's corner beyond ±1 billion is refused, and the drag goes on.
- Nesting has no limit.
- A stack stays still when blocks go on top of it or around it.
- The stack that's dropped or joined comes to the front, and a bumped one goes in front of that.
- Types match by their exact names, with no subtypes. A socket that lists none takes nothing.
- There's one drag at a time. During it, adding, removing, taking out and changing a label or a
  default are refused.
- A stack that's added doesn't snap, and an id that's already on the workspace is refused.

### Defaults
- A socket may have a default, an ordinary value, both or neither. A default is a value block of a
  type that the socket takes, with no socket or mouth of its own.
- A default's id has to be unused, and stays in use while it's hidden. It's freed when the default is
  replaced or cleared, or its owner is removed or taken out. A new default may reuse the id of the
  one it replaces.
- A default shows while its socket has no ordinary value, and is laid out as a value would be there.
  While it's covered, it takes no room and isn't in the scene.
- A socket with a default is offered like any other. Covering a default displaces nothing.
- In a drag, an uncovered default shows whenever its socket isn't previewed, and distances are
  measured with it showing.
- The block at a point may be a showing default. A drag from it lifts its owner. A drag from a hidden
  default is refused, and so is removing or taking out any default by its id. Its labels can be
  changed either way.
- Setting, replacing or clearing a default leaves the socket's ordinary value in place. All three are
  refused for a part that isn't a socket. Clearing a socket that has no default does nothing.
- While a block is being built, a second default for one socket is refused, as a second value is.

### Taking out one block
- A command, hat or cap goes with the values in its sockets. The commands in its first filled mouth
  take its place. The blocks that were below it follow them, or are bumped if those commands end in a
  cap. If no mouth is filled, the blocks below just move up.
- A value goes with only its defaults. It gives its place to the first ordinary value in its own
  sockets, if that one fits there. Otherwise that one is bumped with the other operands, even if a
  later one would fit, and the socket is left empty or shows its default.
- Blocks that neither go with it nor get a place are leftovers. That includes the commands in a
  value's mouth. They're bumped once the gap has closed, each with everything inside and below it,
  starting from where it was before the call.
- Leftovers are bumped in reading order, so any that were below the block come last. Each keeps clear
  of those that were bumped before it, and goes in front of them. A crowded one may cover an earlier
  leftover, whose own report doesn't change.
- The stack keeps its corner and its place in the order, or is gone if nothing is left of it. Nothing
  snaps.
- The ids of the block, and of the defaults and values that go with it, become free.
- The call is refused if it would bump a stack's corner beyond ±1 billion, where it couldn't be
  loaded again.
