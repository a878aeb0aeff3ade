// Runs the dragging of interlocking command and value blocks.

pub module

import ./src/block
import ./src/geometry
import ./src/problem
import ./src/shape

pub type Length = geometry.Length
pub type Extent = geometry.Extent

pub type Shape = shape.Shape
pub type Form = shape.Form
pub type Part = shape.Part
pub type Accepts = shape.Accepts

pub type Block = block.Block
pub type BlockId = block.BlockId

pub type Problem = problem.Problem
