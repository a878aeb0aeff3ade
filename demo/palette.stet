// The blocks of a small language.

import snap_blocks { Block, BlockId, Extent, Part, Shape }

// A real editor would measure the text in its own font.
fn label(text: Str) -> Part {
  :label(text, Extent { width: 8 * text.char_count(), height: 16 })
}

fn number_socket() -> Part { :socket(:one_of(["number"])) }

pub fn when_clicked(id: BlockId) -> Block {
  Block(id, Shape { name: "event", form: :hat, parts: [label("when clicked")] })
}

pub fn action(id: BlockId, text: Str) -> Block {
  Block(id, Shape { name: "action", form: :command, parts: [label(text)] })
}

pub fn move(id: BlockId) -> Block {
  parts = [label("move"), number_socket(), label("steps")]
  Block(id, Shape { name: "action", form: :command, parts })
}

pub fn repeat(id: BlockId) -> Block {
  parts = [label("repeat"), number_socket(), :mouth]
  Block(id, Shape { name: "control", form: :command, parts })
}

pub fn stop(id: BlockId) -> Block {
  Block(id, Shape { name: "control", form: :cap, parts: [label("stop")] })
}

pub fn number(id: BlockId, n: Int) -> Block {
  Block(id, Shape { name: "number", form: :value("number"), parts: [label("{n}")] })
}

pub fn plus(id: BlockId) -> Block {
  parts = [number_socket(), label("+"), number_socket()]
  Block(id, Shape { name: "operator", form: :value("number"), parts })
}
