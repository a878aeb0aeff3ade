# snap_blocks

This package runs the dragging in a visual programming editor, where people assemble instructions
from puzzle-shaped blocks. You define the shapes of the blocks, and pass in what the pointer does.
The package lifts a block with everything below it, and previews the nearest connection that fits.
On a drop, it joins the blocks, and reattaches or bumps aside whatever was in their place. It
returns the block trees, their rectangles and the insertion marker, and leaves the drawing to you.

Its main rules are proved, such as that no drop loses a block or puts a value in the wrong type of
socket. Its layout is only tested. The last two sections say exactly which is which.

## Your first drag
In your own Stet project, run `stet add DIR blocks/snap_blocks`, where DIR is this folder. Then put
this in src/main.stet, and run it with `stet run src/main.stet`.

```stet
import blocks/snap_blocks { Block, BlockId, Extent, Point, Shape, Workspace }

// You measure each label in your own font.
const word = Extent { width: 40, height: 16 }

fn number(id: BlockId, text: Str) -> Block {
  Block(id, Shape { name: "number", form: :value("number"), parts: [:label(text, word)] })
}

fn main() {
  move = Shape {
    name: "move",
    form: :command,
    parts: [:label("move", word), :socket(:one_of(["number"]))],
  }

  // You choose the ids. Block 1 starts with block 2 in its socket, which is its part 1.
  var space = Workspace()
  space.add([Block(1, move).holding(1, [number(2, "10")])], Point { x: 0, y: 0 })
  space.add([number(3, "25")], Point { x: 300, y: 0 })

  // Someone presses on block 3, drags it over that socket, and lets go.
  pressed = Point { x: 305, y: 5 }
  if space.scene().block_at(pressed) is some(id) {
    space.start_drag(id, pressed)
    space.drag_to(Point { x: 62, y: 15 })
    if space.scene().marker is some(marker) { Console.print("{marker.connection}") }
    if space.drop().displaced is some(other) { Console.print("{other.block} is {other.fate}") }
  }
}
```

The first line that it prints is the preview, which is part 1 of block 1. The second says that the
drop bumped block 2 out of that socket, and where to.

```
inside(1, 1)
2 is bumped(Point { x: 54, y: 56 })
```

There's a longer program in demo/, which prints an SVG picture of five drags. In this folder, build
it with `stet build demo/main.stet -o tmp/demo`, and run `tmp/demo > tmp/drags.svg`.

## Defining blocks
A block has an id and a shape. The shape's *form* says what it can join. A `:command` joins blocks
above and below it, a `:hat` starts a stack, a `:cap` ends one, and a `:value(type)` goes in a
socket.

The shape's *parts* are numbered from 0. They are labels, line breaks, *sockets* that hold one
value, and *mouths* that hold a stack of commands, as the inside of a loop does. A socket takes any
type, or just the types that it lists. Types match by their exact names, and there are no subtypes.

`Block(id, shape)` makes an empty block, and `holding(part, blocks)` fills one of its sockets or
mouths. That's refused if the part is already filled, or the blocks don't fit.

## The workspace
A `Workspace` holds the stacks of one editor. A call that's refused fails with a `Problem`, and
changes nothing.

| Call | What it does |
|-|-|
| `Workspace(options)` | Makes an empty workspace. You can leave out the options. |
| `add(blocks, at)` | Sets down a stack with its top left corner at a point. It doesn't snap. |
| `remove(id)` | Removes and returns a block, with everything inside and below it. |
| `set_label(id, part, text, extent)` | Changes one label, as when someone types in it. |
| `start_drag(id, pointer)` | Lifts a block, with everything inside and below it. |
| `drag_to(pointer)` | Moves the held blocks, and returns the previewed connection, if there is one. |
| `drop()` | Lets go, and returns the connection that was made and the block that was displaced. |
| `cancel_drag()` | Puts the held blocks back, if there are any. To throw them away, then call `remove`. |
| `scene()` | Returns what to draw. |
| `set_default(id, part, default)` | Sets, replaces or clears a socket's default, as "Defaults" explains. |
| `take_out(id)` | Takes out one block and closes the gap, as "Taking out one block" explains. |

There's one drag at a time. While it goes on, you can't add, remove or take out a block, or change a
label or a default.

## Drawing
Call `scene()` after each change, and draw its `blocks` in order. Each has its rectangles, and a
role. The role is `:resting`, `:held` if it follows the pointer, or `:marker` if it's a copy that
shows where a held block would land. While a connection is previewed, the scene's `marker` says what
a drop would do. The scene's `block_at(point)` finds the block under the pointer.

## Dropping
A drop joins the held blocks at the previewed connection, or sets them down loose if there's none.
They can go `:below` a block, `:above` a stack, `:inside` a socket or a mouth, or `:around` a block
and everything below it. The person chooses whether a C-shaped block wraps, since lining up its top
inserts it, and lining up its mouth wraps. A stack stays still when blocks go above or around it.

A block that was in the way is *displaced*, with everything inside and below it. It's reattached to
the dropped blocks if they have a place for it, and is otherwise bumped. NOTES.md says which place
it gets.

## Bumps
A bumped stack slides right or down, whichever is shorter, until it's `bump_gap` clear of every
other block. If no slide within `bump_range` is clear, the bump is *crowded*. The stack is then only
nudged right and down by the gap, or by the range if that's less, since staying near matters more
than staying clear.

A crowded stack may happen to land clear, but it may also lie on a script and pass for part of it,
so warn the person. Look at `is_crowded` in the `displaced` of a drop or a marker, and in each
leftover of `take_out`. A larger `bump_range` makes crowding rarer.

A stack that grows may also cover another, which is neither moved nor reported.

## Clicks
A drag is only a *click* until the blocks have been more than `switch_margin` from where they were.
A click keeps the preview that the drag starts with, which is the connection that the block had, so
a shaking hand changes no connection. A whole stack starts with no preview, and a click leaves it
loose where it's held. Once the blocks have left the margin they can snap anywhere, even back where
they began.

## Defaults
A socket can come filled in, as in `Block(1, move).with_default(1, number(2, "10"))`. That *default*
is a value with no socket or mouth of its own. It belongs to its socket, and shows whenever no
ordinary value covers it. Dropping a value on it displaces nothing, and dragging that value away
uncovers it.

In a scene a default has `is_default`, so that you can draw it differently. `block_at` may return
one, and a drag from it lifts the block that owns its socket. `set_label` works on a default whether
it's showing or hidden. `set_default` sets or replaces one, or clears it if you pass `none`, and
returns the old one.

## Taking out one block
`take_out` is for removing a step from the middle of a script, the loop around some steps, or the
"+ 1" around a variable. A command, hat or cap goes with the values in its sockets, and leaves its
place to the commands in its first filled mouth. A value goes with only its defaults, and leaves its
place to its first operand.

Whatever is left over or doesn't fit, such as an "else" branch, is bumped. The result has the
`block` that was taken out, and lists those *leftovers* in `bumped`. Each has its `block` id, the
corner that it's now `at`, and `is_crowded`. NOTES.md has the finer rules.

## Saving and undo
A workspace's `stacks` are its block trees. A drag doesn't change them until the drop, so they're
always safe to save. A block's `contents` has only ordinary blocks, so also save `default_in(part)`,
which returns a socket's default whether it's showing or hidden. To load, rebuild the blocks with
`holding` and `with_default`, and `add` each stack.

A workspace is a plain value, so to offer undo, keep a copy of it.

## Options
Pass the ones that you want to change, as in `Workspace(Options { reach: 48 })`. The standard values
suit blocks that are about 40 units tall.

| Option | Standard | What it sets |
|-|-|-|
| `reach` | 32 | How near the held blocks have to be to a connection to snap to it. |
| `switch_margin` | 6 | How much closer another connection has to be to take over the preview. |
| `bump_gap` | 16 | The space that's left around a bumped stack. |
| `bump_range` | 400 | The farthest that a stack is bumped. |
| `style` | `Style {}` | The padding and the least sizes of blocks, which src/outline.stet lists. |

## How the preview is chosen
Once a drag is more than a click, the preview is kept while it's within `reach`, and no other
connection is closer by more than `switch_margin`. Otherwise it goes to the nearest connection in
reach, if there is one.

Until the preview first changes, being that near to where the block was keeps it too. That matters
for a tall value, whose socket shrinks without it. It gives way if the blocks line up exactly with
another connection that found room, as the next section explains.

## Connections at the same spot
Two connections can line up at the same spot, as when a step fits exactly between two stacks. So
each is given a point of its own to aim at, in turn. One that's no farther than `switch_margin` from
a point already given moves right, by twice that margin plus one at a time, to the first point
that's clear. That doesn't change where the blocks land. NOTES.md gives the order of the turns, and
the rules for ties.

A point moves no farther than `reach`, so with the standard options, a spot has *room* for three
connections. One that finds no room stays where it was, and may be impossible to preview.

## Limits
Units are whole numbers. A length can be up to a million, and a coordinate up to ±1 billion. A drop
that would put a stack's corner beyond that is refused, and the drag goes on until you move or
cancel it. A `take_out` that would bump a stack beyond it is refused too.

Nesting has no limit of its own, but it's handled by recursion. In a native build 100,000 levels
have worked and a million panic, while a browser's stack holds only hundreds.

## Speed
These times are for 100,000 blocks, where a showing default counts as a block.

- A move takes about 0.2 ms. A lift, a scene or a drop takes 10 to 80 ms.
- A lift is as quick if the blocks are all at one point, and takes about 7 ms more for each empty
  mouth of the held block.
- A lift only gets slow if the blocks are heaped at many nearby points, and `reach` is hundreds of
  times `switch_margin`. With all of them in a square 300 wide, a reach of 1,000 takes 0.15 s. A
  reach of a million takes 2.5 s, or over two minutes if the margin is 100.
- `take_out` takes about 10 ms, since it works on a copy. If it bumps anything, add the time of a
  scene, and about 1 ms for each leftover.

Each `set_label`, `set_default` or `remove` searches the workspace, so calling one for each of
40,000 blocks takes about 5 s. To change every label or default, build a new workspace.

## What's proved
The compiler proves these rules for every input, when you run `stet prove`.

The proofs are about calls that return. They rule out a panic over blocks that don't fit, but not
others, such as running out of stack in a deep nest. They take every position from the layout, which
is only tested.

### The trees
- No value is in a socket of the wrong type, and no blocks are joined where their shapes don't fit.
- A default is only ever in a socket that takes its type, and has no socket or mouth of its own.
- Each block and default, showing or hidden, is on the workspace exactly once. A cycle can't be
  written down at all, since each block owns what's inside it.
- A scene lists each socket's value, or else its default, and never both. It marks just the defaults
  as such.
- Adding a workspace's stacks to a new one always succeeds, and gives the same stacks.
- The options stay as you gave them.

### Dragging
- `start_drag` and `remove` take just the chosen block with all that's inside and below it, exactly
  as they were, with their defaults. A drag from a showing default takes its owner.
- Starting, moving and canceling a drag leave the trees as they were.
- A drag considers every connection that the held blocks fit, and no other.
- In a drag, the connections that found room have points more than `switch_margin` apart.
- The search for those points moves each one right by twice the margin plus one at a time, no
  farther than the reach, and only past points that are within the margin of another's. It finds no
  room only if that's true of every point in reach, and then leaves the connection where it was.
- Once a drag is more than a click, lining up exactly with a connection that found room previews it,
  unless the one that was previewed until then found none.
- The preview doesn't change until the held blocks have been more than `switch_margin` from where
  they began. After that, it changes just when it goes out of `reach`, or another connection is
  closer by more than `switch_margin`. It then goes to the nearest in reach, if there is one. The
  preview that a drag starts with is also kept while the block is near where it was, unless it lines
  up exactly with another connection that found room.
- If the pointer stays within `switch_margin` of where it was pressed, a drop makes the same
  connection as it would with no move at all.
- A drop loses no block, adds none, and changes no shape or label. During a drag and after it, each
  default is in the same socket of the same block, with the same id and labels.
- Stacks that aren't lifted from or joined keep their blocks, places and order. The one that's
  lifted from or joined keeps its corner, unless blocks go above or around a block in it.

### Taking out a block, and setting a default
- After `take_out`, each block and default is either handed back or still on the workspace, just
  once, with its labels. Each default is still in its socket.
- What's handed back is the chosen block with its defaults. A command, hat or cap also keeps the
  values in its sockets.
- Every other stack keeps its blocks, place and order. What's left of the block's own stack keeps
  its corner and its place in the order.
- The only new stacks are those that are reported as bumped. They're in front, and each has all that
  was inside and below its first block.
- `set_default` gives the socket the new default, keeps its value, and returns the old default. No
  other block or default is added, lost or given another label.

### Bumping
- A bumped stack is where the call says, at most `bump_range` to the right of and below where it
  was. For a drop, that's where it was once the held blocks had been lifted.
- The search for a place finds the shortest slide, right or down, that takes the rectangle around
  the stack `bump_gap` clear of every other block. It reports a crowded bump just when there's none
  within `bump_range`.

### Refusals
A call that fails leaves the workspace as it was. These calls refuse just what's listed.

| Call | What it refuses |
|-|-|
| `add` | A stack that's empty, doesn't interlock, repeats an id or uses one that's taken. A corner that's out of range. A call during a drag. |
| `remove` | An unknown id, a default, or a call during a drag. |
| `take_out` | The same as `remove`, or leaving a stack's corner out of range. |
| `start_drag` | An unknown id, a hidden default, a pointer that's out of range, or a call during a drag. |
| `drag_to` | A pointer that's out of range, or a call with no drag. |
| `drop` | Leaving a stack's corner out of range, or a call with no drag. |
| `with_default` | A part that isn't a socket, or already has a default. A default that doesn't fit, or has a socket or mouth. |
| `set_default` | An unknown block, or a part that isn't a socket. A default that doesn't fit, or has a socket or mouth. An id that's in use, unless it's the old default's. A call during a drag. |

## What's only tested
These are checked by tests, and aren't proved.

- The rectangles, that a default fills its socket, and that scenes and drags use your style.
- Which block or default is found at a point.
- Where the held blocks are as a drag starts, which connection is previewed then, and where each
  connection lines up before it's given a point.
- That a drag gives the search for points your reach, the order in which connections get their
  points, and that the later of two equally near ones wins.
- That a drop does just what the marker showed, that the held blocks land at the previewed
  connection, and where displaced blocks are reattached.
- That a stack stays still when blocks go above or around it.
- That the other blocks stay in order, in a stack that's changed by a drop, `remove`, `take_out` or
  `set_default`. Also that `set_default` moves no stack.
- Which blocks get the place of one that's taken out, and which are bumped, in what order.
- That a drop or `take_out` gives the search for a place your gap and every stack, uses its answer,
  and passes on whether it was crowded.
- That `set_label` changes the label that you name, and no other, whether it's a block's or a
  default's.
- When `set_label` and `holding` succeed. You need `holding` to rebuild blocks from a saved file.

Each has examples, which `stet test` runs. Random sessions of dragging and taking out blocks, with
random styles, options and defaults, are also compared with a plain model, which takes its
rectangles from the package. Blocks that have left their place are checked to snap just as if they'd
come from a shelf.
