// Reads proofreading marks, drawn by pen over laid-out text, as edits.

pub module

import ./src/geometry
import ./src/layout

pub type Point = geometry.Point
pub type Rect = geometry.Rect

pub type CharRect = layout.CharRect
pub type Layout = layout.Layout
pub type LayoutError = layout.LayoutError
