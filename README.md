# snap_blocks

Runs the dragging of interlocking command and value blocks, for visual programming editors. You
define the shapes and pass in the drags. It lifts a block with everything below it, previews the
nearest connection that fits, and on a drop reattaches or bumps aside whatever was there. It returns
the block trees, their rectangles and the insertion marker, and leaves the drawing to you.

Add it with `stet add DIR blocks/snap_blocks`, where DIR is this folder.

```stet
import blocks/snap_blocks { Block, Extent, Point, Shape, Workspace }

fn main() {
  word = Extent { width: 40, height: 16 }
  move = Shape {
    name: "move",
    form: :command,
    parts: [:label("move", word), :socket(:one_of(["number"]))],
  }

  ten = Shape { name: "number", form: :value("number"), parts: [:label("10", word)] }

  // You choose the ids. Block 1 starts with block 2 in its socket, which is its part 1.
  var space = Workspace()
  space.add([Block(1, move).holding(1, [Block(2, ten)])], Point { x: 0, y: 0 })
  space.add([Block(3, ten)], Point { x: 300, y: 0 })

  pressed = Point { x: 305, y: 5 }
  if space.scene().block_at(pressed) is some(id) {
    space.start_drag(id, pressed)
    space.drag_to(Point { x: 62, y: 15 })
    if space.scene().marker is some(marker) { Console.print("{marker.connection}") }
    if space.drop().displaced is some(other) { Console.print("{other.block} is {other.fate}") }
  }
}
```

That prints `inside(1, 1)` and `2 is bumped(Point { x: 54, y: 56 })`. demo/ is a longer program,
which prints an SVG picture of five drags. Build it with `stet build demo/main.stet -o tmp/demo`, and
run `tmp/demo > tmp/drags.svg`.

## Calls
A shape's form is `:hat`, `:command`, `:cap` or `:value(type)`. Its parts are labels, sockets that
hold one value, mouths that hold a stack, and line breaks.

| On a Workspace | What it does |
|-|-|
| `Workspace(options)` | Makes an empty one. src/options.stet has the options and their defaults. |
| `add(blocks, at)`, `remove(id)` | Adds a stack, or removes a block with all inside and below it. |
| `take_out(id)` | Takes out one block and closes the gap. Returns it, and which blocks were bumped to where. |
| `set_label(id, part, text, extent)` | Changes a label of one block or default. |
| `set_default(id, part, default)` | Sets or replaces a socket's default, or clears it with `none`. Returns the old one. |
| `start_drag(id, pointer)` | Lifts a block with all inside and below it. A showing default lifts its owner. |
| `drag_to(pointer)` | Returns the previewed connection: `:below`, `:above`, `:inside`, `:around` or none. |
| `drop()` | Returns the connection that was made, the fate of the displaced block, and whether a bump was crowded. |
| `cancel_drag()` | Puts the blocks back. To throw them away, follow it with `remove`. |
| `stacks` | The block trees. They don't change until the drop, so they're always safe to save. |
| `scene()` | The rectangles in drawing order, and the marker. A block's role is `:resting`, `:held` or `:marker`. |

Two connections can line up at the same spot, so each is given a point of its own to aim at. They take
turns: those that don't wrap before those that do, then the front stack first, then in drawing order.
One that's within `switch_margin` of a point already given, inclusive, moves right by twice that margin
plus one at a time, to the first point that isn't. That doesn't change where the blocks land.

A point moves no farther than `reach`, so with the standard options, a spot has room for three
connections. One that finds no room stays where it was, crowds no other, and loses any tie to one that
found room. It may then be impossible to preview.

A click changes no connection: a drag keeps the preview that it starts with until the blocks have been
more than `switch_margin` from where they were. For a whole stack, that's no preview.

A socket can come filled in, as in `Block(1, move).with_default(1, Block(2, ten))`. That *default*
belongs to its socket, and shows whenever no ordinary value covers it. In a scene it has `is_default`,
so that you can draw it differently. In the trees, `block.default_in(part)` returns it, showing or
hidden, and `contents` has only ordinary blocks, so save both. NOTES.md has its rules.

`take_out` is for a step in the middle of a script, the loop around some steps, or the "+ 1" around a
variable. A command goes with the values in its sockets, and leaves its place to its first filled
mouth. A value leaves its place to its first operand. What's left over or doesn't fit, such as an
"else" branch, is bumped. The result has the `block`, and in `bumped` each leftover's `block` id, the
corner that it's now `at`, and `is_crowded`. NOTES.md has the exact rules.

A bumped stack slides right or down until it's `bump_gap` clear of every other block. The bump is
*crowded* if no slide within `bump_range` is clear. The stack is then only nudged, and may lie on a
script and pass for part of it, so warn the person. A larger `bump_range` makes that rarer. Look at
`is_crowded` in the `displaced` of a drop or a marker, and in each leftover of `take_out`. A stack that
grows may also cover another, which is neither moved nor reported.

A call that's refused fails with a `Problem`. A Workspace is a plain value, so for undo, keep a copy.

Units are whole numbers, with lengths up to a million and coordinates up to ±1 billion. A drop that
would put a stack's corner beyond that is refused, and the drag goes on until you move or cancel it. A
`take_out` that would bump a stack beyond it is refused too.

With 100,000 blocks, a move takes about 0.2 ms, and a lift, a scene or a drop 10 to 80 ms. A
showing default counts as a block. Each `set_label`, `set_default` or `remove` searches the workspace,
so calling one for each of 40,000 blocks takes about 5 s. To change every label or default, build a
new workspace.

A lift is as quick if the blocks are all at one point, and takes about 7 ms more for each empty mouth
of the held block. It only gets slow if they're heaped at many nearby points and `reach` is hundreds of
times `switch_margin`. With 100,000 in a square 300 wide, a reach of 1,000 takes 0.15 s. A reach of a
million takes 2.5 s, or over two minutes if the margin is 100.

With 100,000 blocks, `take_out` takes about 10 ms, since it works on a copy. If it bumps anything,
add the time of a scene, and about 1 ms for each leftover.

Nesting is handled by recursion, and has no limit. In a native build 100,000 levels have worked and a
million panic, but a browser's stack holds only hundreds.

## What's proved
The proofs are about calls that return. They rule out a panic over blocks that don't fit, but not
others, such as running out of stack in a deep nest. They take every position from the layout, which
is only tested.

### The trees
- No value is in a socket of the wrong type, and no blocks are joined where their shapes don't fit.
- A default is only ever in a socket that takes its type, and has no socket or mouth of its own.
- Each block and default, showing or hidden, is on the workspace exactly once. A cycle can't be
  written down at all, since each block owns what's inside it.
- A scene lists each socket's value, or else its default, and never both. It marks just the defaults
  as such.
- Adding a workspace's stacks to a new one always succeeds, and gives the same stacks.
- The options stay as you gave them.

### Dragging
- `start_drag` and `remove` take just the chosen block with all that's inside and below it, exactly
  as they were, with their defaults. A drag from a showing default takes its owner.
- Starting, moving and canceling a drag leave the trees as they were.
- A drag considers every connection that the held blocks fit, and no other.
- In a drag, the connections that found room have points more than `switch_margin` apart.
- The search for those points moves each one right by twice the margin plus one at a time, no farther
  than the reach, and only past points that are within the margin of another's. It finds no room only
  if that's true of every point in reach, and then leaves the connection where it was.
- Once a drag is more than a click, lining up exactly with a connection that found room previews it,
  unless the one that was previewed until then found none.
- The preview doesn't change until the held blocks have been more than `switch_margin` from where
  they began. After that, it changes just when it goes out of `reach`, or another connection is
  closer by more than `switch_margin`. It then goes to the nearest in reach, if there is one. The
  preview that a drag starts with is also kept while the block is near where it was, unless it lines
  up exactly with another connection that found room.
- If the pointer stays within `switch_margin` of where it was pressed, a drop makes the same
  connection as it would with no move at all.
- A drop loses no block, adds none, and changes no shape or label. During a drag and after it, each
  default is in the same socket of the same block, with the same id and labels.
- Stacks that aren't lifted from or joined keep their blocks, places and order. The one that's lifted
  from or joined keeps its corner, unless blocks go above or around a block in it.

### Taking out a block, and setting a default
- After `take_out`, each block and default is either handed back or still on the workspace, just
  once, with its labels. Each default is still in its socket.
- What's handed back is the chosen block with its defaults. A command, hat or cap also keeps the
  values in its sockets.
- Every other stack keeps its blocks, place and order. What's left of the block's own stack keeps its
  corner and its place in the order.
- The only new stacks are those that are reported as bumped. They're in front, and each has all that
  was inside and below its first block.
- `set_default` gives the socket the new default, keeps its value, and returns the old default. No
  other block or default is added, lost or given another label.

### Bumping
- A bumped stack is where the call says, at most `bump_range` to the right of and below where it was.
  For a drop, that's where it was once the held blocks had been lifted.
- The search for a place finds the shortest slide, right or down, that takes the rectangle around the
  stack `bump_gap` clear of every other block. It reports a crowded bump just when there's none within
  `bump_range`.

### Refusals
A call that fails leaves the workspace as it was. These calls refuse just what's listed.

| Call | What it refuses |
|-|-|
| `add` | A stack that's empty, doesn't interlock, repeats an id or uses one that's taken. A corner that's out of range. A call during a drag. |
| `remove` | An unknown id, a default, or a call during a drag. |
| `take_out` | The same as `remove`, or leaving a stack's corner out of range. |
| `start_drag` | An unknown id, a hidden default, a pointer that's out of range, or a call during a drag. |
| `drag_to` | A pointer that's out of range, or a call with no drag. |
| `drop` | Leaving a stack's corner out of range, or a call with no drag. |
| `with_default` | A part that isn't a socket, or already has a default. A default that doesn't fit, or has a socket or mouth. |
| `set_default` | An unknown block, or a part that isn't a socket. A default that doesn't fit, or has a socket or mouth. An id that's in use, unless it's the old default's. A call during a drag. |

## What's only tested
- The rectangles, that a default fills its socket, and that scenes and drags use your style.
- Which block or default is found at a point.
- Where the held blocks are as a drag starts, which connection is previewed then, and where each
  connection lines up before it's given a point.
- That a drag gives the search for points your reach, the order in which connections get their points,
  and that the later of two equally near ones wins.
- That a drop does just what the marker showed, that the held blocks land at the previewed connection,
  and where displaced blocks are reattached.
- That a stack stays still when blocks go above or around it.
- That the other blocks stay in order, in a stack that's changed by a drop, `remove`, `take_out` or
  `set_default`. Also that `set_default` moves no stack.
- Which blocks get the place of one that's taken out, and which are bumped, in what order.
- That a drop or `take_out` gives the search for a place your gap and every stack, uses its answer,
  and passes on whether it was crowded.
- That `set_label` changes the label that you name, and no other, whether it's a block's or a
  default's.
- When `set_label` and `holding` succeed. You need `holding` to rebuild blocks from a saved file.

Each has examples. Random sessions of dragging and taking out blocks, with random styles, options and
defaults, are also compared with a plain model, which takes its rectangles from the package. Blocks
that have left their place are checked to snap just as if they'd come from a shelf.
