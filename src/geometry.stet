// Points and rectangles, in whatever unit the caller draws in. y grows downward.

pub data Point { x: F64, y: F64 }

pub data Rect { left: F64, top: F64, right: F64, bottom: F64 }

pub fn Rect.width(self) -> F64 { @right - @left }

pub fn Rect.height(self) -> F64 { @bottom - @top }

pub fn Rect.center(self) -> Point {
  Point { x: @left + @width() / 2.0, y: @top + @height() / 2.0 }
}

// Returns false if a side is NaN or infinite, or the rectangle is inside out.
internal fn Rect.is_valid(self) -> Bool {
  [@width(), @height()].all(size => size.is_finite() and size >= 0.0)
}

internal fn Rect.union(self, other: Rect) -> Rect {
  Rect {
    left: min(@left, other.left),
    top: min(@top, other.top),
    right: max(@right, other.right),
    bottom: max(@bottom, other.bottom),
  }
}
