// The blocks that the tests play with, and the ways to set up a workspace or a drag.

import snap_blocks {
  Block, BlockId, Connection, Displaced, Extent, Form, Length, Options, Part, Point, Rect, Scene,
  Shape, Workspace,
}

pub fn label(width: Length, height: u8 = 16) -> Part {
  :label("{width} wide", Extent { width, height })
}

pub fn socket(type_name: Str) -> Part { :socket(:one_of([type_name])) }

pub fn make(id: BlockId, take form: Form, take parts: List<Part>) -> Block {
  Block(id, Shape { name: "shape {id}", form, parts })
}

pub fn start(id: BlockId) -> Block { make(id, :hat, [label(80)]) }

pub fn step(id: BlockId, width: Length = 40) -> Block { make(id, :command, [label(width)]) }

pub fn stop(id: BlockId) -> Block { make(id, :cap, [label(40)]) }

pub fn move(id: BlockId) -> Block { make(id, :command, [label(40), socket("number")]) }

pub fn say(id: BlockId) -> Block { make(id, :command, [label(40), :socket(:any_type)]) }

pub fn repeat(id: BlockId, width: Length = 60) -> Block {
  make(id, :command, [label(width), :mouth])
}

pub fn forever(id: BlockId) -> Block { make(id, :cap, [label(60), :mouth]) }

pub fn if_else(id: BlockId) -> Block {
  make(id, :command, [label(20), socket("boolean"), :mouth, label(40), :mouth])
}

pub fn choice(id: BlockId, first: [Block], second: [Block]) -> Block {
  make(id, :command, [label(40), :mouth, label(40), :mouth]).holding(1, first).holding(3, second)
}

pub fn number(id: BlockId) -> Block { make(id, :value("number"), [label(20)]) }

pub fn variable(id: BlockId) -> Block { make(id, :value("number"), [label(40)]) }

pub fn truth(id: BlockId) -> Block { make(id, :value("boolean"), [label(30)]) }

pub fn plus(id: BlockId) -> Block {
  make(id, :value("number"), [socket("number"), label(10), socket("number")])
}

// Writes a stack as its ids, with each block's sockets and mouths in brackets: "1 2(3|) 4".
// A default comes after any value, in square brackets: "1(3[2])".
pub fn outline(blocks: [Block]) -> Text {
  blocks
    .map(block => {
      var inputs = List<Text>()
      for i, part in block.shape.parts {
        default = block.default_in(i).map(each => "[{each.id}]") else ""
        if part is :socket(_) | :mouth { inputs.push(outline(block.contents[i]) + default) }
      }

      if inputs.is_empty() { "{block.id}" } else { "{block.id}({inputs.join("|")})" }
    })
    .join(" ")
}

// Outlines every stack, from back to front.
pub fn outlines(space: Workspace) -> List<Text> { space.stacks.map(stack => outline(stack.blocks)) }

pub fn corners(space: Workspace) -> List<Point> { space.stacks.map(stack => stack.at) }

pub fn at(x: Int, y: Int) -> Point { Point { x, y } }

pub fn rect(x: Int, y: Int, width: Int, height: Int) -> Rect { Rect { x, y, width, height } }

// Returns a workspace whose stacks are 1,000 units apart along the x axis, starting at the origin.
pub fn workspace_of(stacks: [List<Block>], options: Options = Options {}) -> Workspace {
  var space = Workspace(options)
  for i, blocks in stacks { space.add(blocks, at(1000 * i, 0)) }
  space
}

pub fn corner_of(space: Workspace, id: BlockId) -> Point {
  scene = space.scene()
  block = scene.block(id) else panic("there's no block {id}")
  block.bounds.corner()
}

// Returns the workspace without a block and all inside and below it, and a scene of just those
// blocks at the origin.
pub fn split_off(space: Workspace, id: BlockId) -> (Workspace, Scene) {
  var rest = copy space, alone = Workspace(space.options)
  alone.add(rest.remove(id), at(0, 0))
  (rest, alone.scene())
}

// Lifts a block by its top left corner, so that the corner goes wherever the pointer does.
pub fn grab(edit space: Workspace, id: BlockId) { space.start_drag(id, corner_of(space, id)) }

// Nothing is in reach of this point.
pub const far_away = Point { x: -5000, y: -5000 }

// Returns a workspace with these stacks at these corners, on which `held` is being dragged from far
// away. Its corner goes wherever the pointer does.
pub fn dragging(
  held: [Block],
  stacks: [(List<Block>, Point)],
  options: Options = Options {},
) -> Workspace {
  var space = Workspace(options)
  for (blocks, corner) in stacks { space.add(blocks, corner) }
  space.add(held, far_away)
  grab(edit space, held[0].id)
  space
}

// Returns what's previewed at `corner`, whatever was previewed before.
pub fn preview_from_afar(edit space: Workspace, corner: Point) -> Connection? {
  space.drag_to(far_away)
  space.drag_to(corner)
}

// Returns what's previewed when `held` is brought to `corner`, with `resting` at the origin.
pub fn preview(resting: [Block], held: [Block], corner: Point) -> Connection? {
  var space = dragging(held, [(resting, at(0, 0))])
  space.drag_to(corner)
}

// Drops `held` at `corner`, with `resting` at the origin.
pub fn after_drop(resting: [Block], held: [Block], corner: Point) -> (Workspace, Displaced?) {
  var space = dragging(held, [(resting, at(0, 0))])
  space.drag_to(corner)
  displaced = space.drop().displaced
  (space, displaced)
}
