// Runs the dragging of interlocking command and value blocks.

pub module

import ./src/block
import ./src/geometry
import ./src/layout
import ./src/outline
import ./src/problem
import ./src/shape

pub type Length = geometry.Length
pub type Extent = geometry.Extent
pub type Point = geometry.Point
pub type Rect = geometry.Rect

pub type Shape = shape.Shape
pub type Form = shape.Form
pub type Part = shape.Part
pub type Accepts = shape.Accepts

pub type Block = block.Block
pub type BlockId = block.BlockId

pub type Style = outline.Style
pub type Placed = layout.Placed

pub type Problem = problem.Problem
