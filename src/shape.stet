// What kinds of block there are, and which of them fit together.

import ./geometry { Extent }

// A block's outline, which decides what it can join.
pub type Form =
  | hat          // It starts a stack, so nothing goes above it.
  | command      // It joins blocks above and below.
  | cap          // It ends a stack, so nothing goes below it.
  | value(Text)  // It goes in a socket. The text names its type.

// The types of value that a socket takes.
pub type Accepts = any_type | one_of(List<Text>)

// Labels and sockets run from left to right, until a mouth or a line break starts a new row.
pub type Part =
  | label(Text, Extent)  // The caller measures and draws the text.
  | socket(Accepts)      // It holds one value.
  | mouth                // It holds a stack of commands, as the inside of a loop does.
  | line_break

// The name is for the caller, and means nothing to this package.
pub data Shape { name: Text, form: Form, parts: List<Part> }

pub fn Form.joins_above(self) -> Bool { self is :command | :cap }

pub fn Form.joins_below(self) -> Bool { self is :hat | :command }

// Says whether a stack that starts with a block of this form can go in the part.
pub fn Part.admits(self, form: Form) -> Bool {
  match self {
    :socket(:any_type) => form is :value(_)
    :socket(:one_of(types)) => form is :value(name) and types.has(name)
    :mouth => form.joins_above()
    :label(_, _) | :line_break => false
  }
}
