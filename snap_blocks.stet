// Runs the dragging of interlocking command and value blocks.

pub module

import ./src/block
import ./src/bump
import ./src/connection
import ./src/drag
import ./src/geometry
import ./src/join
import ./src/layout
import ./src/options
import ./src/outline
import ./src/problem
import ./src/scene
import ./src/shape
import ./src/stack
import ./src/take_out
import ./src/workspace

pub type Length = geometry.Length
pub type Extent = geometry.Extent
pub type Point = geometry.Point
pub type Rect = geometry.Rect

pub type Shape = shape.Shape
pub type Form = shape.Form
pub type Part = shape.Part
pub type Accepts = shape.Accepts

pub type Block = block.Block
pub type BlockId = block.BlockId
pub type Stack = stack.Stack

pub type Workspace = workspace.Workspace
pub type Options = options.Options
pub type Style = outline.Style

pub type Connection = connection.Connection
pub type Dropped = drag.Dropped
pub type Displaced = join.Displaced
pub type Fate = join.Fate

pub type TakenOut = take_out.TakenOut
pub type Bumped = bump.Bumped

pub type Scene = scene.Scene
pub type Marker = scene.Marker
pub type Placed = layout.Placed
pub type Role = layout.Role

pub type Problem = problem.Problem
