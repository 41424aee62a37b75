fn box(offset: Int, left: F64, top: F64 = 0.0, height: F64 = 20.0) -> CharRect {
  CharRect { offset, rect: Rect { left, top, right: left + 10.0, bottom: top + height } }
}

fn positions(layout: Layout) -> List<List<Size>> {
  layout.lines().map(line => line.cells.map(cell => cell.at))
}

test "a line ends where the text wraps, and at a line break or a tab" {
  wrapped = Layout.new("ab c", [box(0, 0.0), box(1, 10.0), box(2, 20.0), box(3, 0.0, top: 18.0)])
  expect positions(wrapped) == [[0, 1], [3]]
  expect positions(Layout.monospace("a b\r\n\nc\td", 10.0, 20.0)) == [[0, 2], [5], [7]]
  expect positions(Layout.new("", [])) == []
}

test "cells go from left to right, whatever the order of the text and the rectangles" {
  expect positions(Layout.new("אבג", [box(2, 10.0), box(4, 0.0), box(0, 20.0)])) == [[2, 1, 0]]
}

test "the rectangles of one character are merged" {
  layout = Layout.new("🇸🇪", [box(0, 0.0), box(4, 10.0)])
  expect layout.lines()[0].cells.map(cell => cell.rect.width()) == [20.0]
}

test "a character with no rectangle or no height isn't on show" {
  expect positions(Layout.new("abc", [box(0, 0.0), box(1, 10.0, height: 0.0)])) == [[0]]
}

test "a drop cap doesn't make its line taller" {
  layout = Layout.new("Abc", [box(0, 0.0, height: 60.0), box(1, 10.0), box(2, 20.0)])
  expect layout.lines().map(line => line.bounds.height()) == [20.0]
}

test "a wide character takes two columns of a grid" {
  expect Layout.monospace("猫a", 10.0, 20.0).lines()[0].bounds.right == 30.0
}

test "an offset outside the text or inside a code point is refused" {
  offset = each(-1, 2, 3, Int.max_value())
  expect Layout.new("aé", [box(0, 0.0), box(offset, 10.0)]) fails :bad_offset(1)
}

test "a rectangle that's inside out or isn't finite is refused" {
  height = each(-1.0, F64.nan(), F64.infinity())
  expect Layout.new("a", [box(0, 0.0, height: height)]) fails :bad_rect(0)
}

test "layouts are equal only if they show the same text in the same places" {
  layout = Layout.monospace("ab", 10.0, 20.0)
  expect layout == Layout.new("ab", [box(1, 10.0), box(0, 0.0)])
  expect layout != Layout.monospace("ac", 10.0, 20.0)
  expect layout != Layout.monospace("ab", 11.0, 20.0)
}
