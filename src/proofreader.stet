// Follows a pen over time. The first stroke of an A is a caret and an O is a loop, so a mark is
// only previewed until the pen has paused for long enough to show that it isn't writing.

import ./geometry { Point, Rect }
import ./layout { Layout }
import ./marks { Edit, Mark, Reading }
import ./targets { Reason }

// Each stroke has one outcome, and they come in the order that the strokes were drawn.
pub type Outcome = edited(Edit) | ink(List<Point>, Reason)

// A stroke that's being drawn. `veto` is why it will be ink, even if it has a mark's shape.
type Drawing { points: List<Point>, veto: Reason? }

// A finished stroke that hasn't been handed back. If it's a mark, it waits until `due`.
type Waiting { points: List<Point>, reading: Reading, due: Duration, trail: Trail? }

// Where and until when a new stroke would be a continuation of an earlier one.
type Trail { bounds: Rect, reach: F64, until: Duration }

fn Trail.is_continued_by(self, start: Point, now: Duration) -> Bool {
  now < @until and @bounds.distance_to(start.as_rect()) <= @reach
}

// How far apart the strokes of a handwritten phrase can be, in line heights.
const writing_reach = 1.5

// Every `now` is the time since some fixed moment of the caller's choosing.
pub type Proofreader {
  pause: Duration,
  internal readonly layout: Layout,
  internal readonly is_current: Bool = true,  // False from an edit until the next `set_layout`.
  drawing: Drawing? = none,
  waiting: Deque<Waiting> = Deque(),
  trails: List<Trail> = [],  // Those of recent strokes, even if they've been handed back.
}
  // No mark is waiting unless it was made against the layout that's on show.
  claim every stroke in @waiting {
    if stroke.reading is :mark(mark) { @is_current and identical(mark.layout, @layout) }
  }

  // Nor can the stroke under the pen become one while the layout is behind the text.
  claim if @drawing is some(drawing) and drawing.veto is none { @is_current }

  // A waiting mark is what its own stroke means.
  claim every stroke in @waiting {
    if stroke.reading is :mark(_) and marks.read_stroke(@layout, stroke.points) returns reading {
      identical(stroke.reading, reading)
    }
  }

  // A stroke that's been outdated stays so, even if its layout comes back. The two methods that
  // remove a stroke claim this of the others.
  claim every pub method except [poll, take_settled] {
    every index in 0..(old self).strokes().size {
      if @may_edit(index) { (old self).may_edit(index) }
    }
  }

  // Nothing but a new stroke, or the end of one, changes what can be continued.
  claim every pub method except [pen_down, pen_up] { identical(@trails, old @trails) }

  // Only the caller can say what's on show.
  claim every pub method except [set_layout] {
    identical(@layout, old @layout) and (old @is_current or not @is_current)
  }

// The points of each stroke that hasn't been handed back, oldest first. If the pen is down, the
// last one is still being drawn.
pub spec fn Proofreader.strokes(self) -> [List<Point>] {
  finished = @waiting.items().map(stroke => stroke.points)
  if @drawing is some(drawing) { finished + [drawing.points] } else { finished }
}

pub spec fn Proofreader.is_pen_down(self) -> Bool { @drawing is not none }

pub spec fn Proofreader.shown(self) -> Layout { @layout }

pub spec fn Proofreader.is_behind(self) -> Bool { not @is_current }

// False if the stroke at this position in `strokes` is sure to come back as ink.
pub spec fn Proofreader.may_edit(self, index: Int) -> Bool {
  if @waiting.items().get(index) is some(stroke) { return stroke.reading is :mark(_) }
  index == @waiting.size and @drawing is some(drawing) and drawing.veto is none
}

spec fn first_mark(waiting: [Waiting]) -> Mark? {
  if waiting.first_where(stroke => stroke.reading is :mark(_))?.reading is some(:mark(mark)) {
    mark
  } else {
    none
  }
}

// `pause` is how long a mark is previewed before it's applied.
pub fn Proofreader.new(shown: Layout, pause: Duration = 500ms) -> Proofreader {
  claim result.strokes().is_empty() and not result.is_pen_down()

  Proofreader { pause, layout: shown }
}

// Call this whenever the text changes or moves, and after each edit that changes the text, even
// one that you turn down. If the layout differs, every mark so far becomes ink.
pub fn Proofreader.set_layout(edit self, shown: Layout) {
  claim @is_current
  claim if shown != old @layout { identical(@layout, shown) and @preview() is none }
  claim if shown == old @layout {
    identical(@waiting, old @waiting) and identical(@drawing, old @drawing)
  }

  claim if shown != old @layout {
    every index: Int { not @may_edit(index) }
  }

  claim identical(@strokes(), (old self).strokes()) and @is_pen_down() == (old self).is_pen_down()

  if shown != @layout {
    outdate(edit @waiting, edit @drawing)
    @layout = shown
  }

  @is_current = true
}

// If the pen was already down, its earlier stroke becomes ink.
pub fn Proofreader.pen_down(edit self, point: Point, now: Duration) {
  claim identical(@strokes(), (old self).strokes() + [[point]]) and @is_pen_down()

  // A stroke that comes after a pause, on a current layout, is free to be a mark.
  claim if old @is_current and every trail in old @trails { now >= trail.until } {
    @may_edit(@waiting.size)
  }

  // If it continues any earlier stroke, both are ink. Every other waiting stroke is left as it was.
  claim every trail in old @trails {
    if trail.is_continued_by(point, now) { not @may_edit(@waiting.size) }
  }

  claim every index, stroke in (old @waiting).items() {
    if stroke.is_continued_by(point, now) {
      not @may_edit(index)
    } else {
      identical(@waiting.items()[index], stroke)
    }
  }

  // No stroke is forgotten before its pause is over.
  claim identical(@trails, (old @trails).filter(trail => now < trail.until))

  @pen_cancel()
  demote_continued(edit @waiting, point, now)
  @trails.retain(trail => now < trail.until)
  is_writing = @trails.any(trail => trail.is_continued_by(point, now))
  veto: Reason? = if is_writing { :handwriting } else if @is_current { none } else { :outdated }
  @drawing = Drawing { points: [point], veto }
}

// This does nothing while the pen is up, so a hovering pen can be reported too.
pub fn Proofreader.pen_move(edit self, point: Point) {
  spec before = (old self).strokes()
  spec last = before.size - 1
  claim identical(@waiting, old @waiting) and @drawing?.veto == (old @drawing)?.veto
  claim @is_pen_down() == (old self).is_pen_down()
  claim identical(
    @strokes(),
    if @is_pen_down() { before.with_item_at(last, before[last] + [point]) } else { before },
  )

  if edit @drawing is some(drawing) { drawing.points.push(point) }
}

pub fn Proofreader.pen_up(edit self, now: Duration) {
  claim identical(@strokes(), (old self).strokes()) and not @is_pen_down()

  // Lifting the pen doesn't change the preview.
  claim identical(@preview(), (old self).preview())

  // Unless it's been ruled out, a stroke means what it would by itself, and waits out the pause.
  claim if old @drawing is some(drawing) and drawing.veto is none {
    @waiting.last() is some(stroke)
      and identical(stroke.reading, marks.read_stroke(@layout, drawing.points))
      and stroke.due == now + @pause
  }

  claim if (old self).is_pen_down() and @waiting.last()?.trail is some(trail) {
    trail.until == now + @pause and identical(@trails, old @trails + [trail])
  } else {
    identical(@trails, old @trails)
  }

  drawing = @drawing.take() else return
  reading = @reading_of(drawing)
  due = now + @pause
  trail = trail_of(@layout, drawing.points, due)
  if trail is some(left) { @trails.push(left) }
  @waiting.push_back(Waiting { points: drawing.points, reading, due, trail })
}

// Ends the stroke as ink, for when the system takes the pen away. No later stroke continues it.
pub fn Proofreader.pen_cancel(edit self) {
  claim identical(@strokes(), (old self).strokes()) and not @is_pen_down()

  drawing = @drawing.take() else return
  @waiting.push_back(Waiting {
    points: drawing.points,
    reading: :ink(:interrupted),
    due: 0s,
    trail: none,
  })
}

// Returns the mark that will be applied next if nothing else happens. If none is waiting, it's
// what the stroke under the pen would mean if it ended here.
pub fn Proofreader.preview(self) -> Mark? {
  claim identical(
    result,
    if first_mark(@waiting.items()) is some(mark) {
      mark
    } else if @drawing is some(drawing) and @reading_of(drawing) is :mark(mark) {
      mark
    } else {
      none
    },
  )

  for index, stroke in @waiting {
    invariant first_mark(@waiting.items()[..index]) is none

    if stroke.reading is :mark(mark) { return mark }
  }

  if @reading_of(try @drawing) is :mark(mark) { mark } else { none }
}

// Returns how long it is until `poll` has something, or none if no stroke is waiting.
pub fn Proofreader.time_to_next(self, now: Duration) -> Duration? {
  stroke = try @waiting.first()
  if stroke.reading is :mark(_) and now < stroke.due { stroke.due - now } else { 0s }
}

// Hands back the oldest stroke, once it's settled. Call it until it returns none.
pub fn Proofreader.poll(edit self, now: Duration) -> Outcome? {
  // An edit is the one in the preview, and was made against the layout that's on show.
  claim if result is some(:edited(done)) {
    (old self).preview() is some(mark)
      and old @is_current
      and identical(mark.layout, old @layout)
      and mark.apply(old @layout) == done
  }

  // Ink comes back with the points that it had when the pen lifted.
  claim if result is some(:ink(points, _)) {
    (old @waiting).first() is some(oldest) and identical(points, oldest.points)
  }

  // An outcome is for the oldest stroke, and no other stroke is touched.
  spec before = (old self).strokes()
  claim if result is none { identical(self, old self) } else { identical(@strokes(), before[1..]) }
  claim @is_pen_down() == (old self).is_pen_down()

  // A finished stroke comes back at once if it's ink, and otherwise exactly when its pause is over.
  claim (result is not none)
    == ((old @waiting).first() is some(oldest) and (oldest.reading is :ink(_) or now >= oldest.due))

  // Once the text has changed, no other mark is applied to the old layout.
  claim if result is some(:edited(done)) and done.text != @layout.text() {
    not @is_current and every index: Int { not @may_edit(index) }
  }

  // Any other outcome outdates nothing.
  claim if result is some(outcome)
      and not (outcome is :edited(done) and done.text != @layout.text()) {
    identical(@waiting.items(), (old @waiting).items()[1..])
      and identical(@drawing, old @drawing)
      and @is_current == old @is_current
  }

  // An outdated stroke is never an edit, now or later.
  claim if result is some(:edited(_)) { (old self).may_edit(0) }
  claim if result is not none {
    every index in 0..@strokes().size {
      if @may_edit(index) { (old self).may_edit(index + 1) }
    }
  }

  (points, reading) = try @take_settled(now)
  match reading {
    :ink(reason) => :ink(points, reason)
    :mark(mark) => {
      done = mark.apply(@layout) catch _ { never }
      @note_edit(done.text)
      :edited(done)
    }
  }
}

// Removes the oldest stroke, once it's settled, and leaves it to the caller to act on.
internal fn Proofreader.take_settled(edit self, now: Duration) -> (List<Point>, Reading)? {
  claim (result is not none)
    == ((old @waiting).first() is some(oldest) and (oldest.reading is :ink(_) or now >= oldest.due))

  claim if result is some((points, reading)) {
    identical(points, (old self).strokes()[0])
      and identical(@strokes(), (old self).strokes()[1..])
      and (reading is :mark(_)) == (old self).may_edit(0)
      and every index in 0..@strokes().size { @may_edit(index) == (old self).may_edit(index + 1) }
  } else {
    identical(self, old self)
  }

  claim if result is some((_, :mark(mark))) {
    @is_current and identical(mark.layout, @layout) and identical((old self).preview(), mark)
  }

  claim @is_current == old @is_current

  if @time_to_next(now) != 0s { return none }
  stroke = try @waiting.pop_front()
  (stroke.points, stroke.reading)
}

// If an edit has changed the text, no stroke can be a mark until the next `set_layout`.
internal fn Proofreader.note_edit(edit self, new_text: Str) {
  claim identical(@strokes(), (old self).strokes())
  claim if new_text == @layout.text() {
    identical(self, old self)
  } else {
    not @is_current and every index: Int { not @may_edit(index) }
  }

  if new_text != @layout.text() {
    outdate(edit @waiting, edit @drawing)
    @is_current = false
  }
}

fn Proofreader.reading_of(self, drawing: Drawing) -> Reading {
  if drawing.veto is some(reason) { return :ink(reason) }
  marks.read_stroke(@layout, drawing.points)
}

fn trail_of(shown: Layout, points: [Point], until: Duration) -> Trail? {
  bounds = try geometry.bounds_of(points)
  Trail { bounds, reach: writing_reach * try shown.line_height_near(bounds), until }
}

// The marks that a new stroke continues were the start of some writing.
fn demote_continued(edit waiting: Deque<Waiting>, start: Point, now: Duration) {
  claim identical(
    waiting.items().map(stroke => stroke.points),
    (old waiting).items().map(stroke => stroke.points),
  )

  claim every index, stroke in (old waiting).items() {
    becomes(stroke, waiting.items()[index], start, now)
  }

  for index in 0..waiting.size {
    invariant every at, stroke in (old waiting).items() {
      if at < index {
        becomes(stroke, waiting.items()[at], start, now)
      } else {
        identical(waiting.items()[at], stroke)
      }
    }

    if waiting[index].is_continued_by(start, now) { waiting[index].demote(:handwriting) }
  }
}

// What a new stroke does to one that's waiting.
spec fn becomes(before: Waiting, after: Waiting, start: Point, now: Duration) -> Bool {
  if before.is_continued_by(start, now) {
    after.reading is :ink(_) and identical(after.points, before.points)
  } else {
    identical(after, before)
  }
}

// This is done at once, and not when a stroke is settled, since the text may scroll away and back.
fn outdate(edit waiting: Deque<Waiting>, edit drawing: Drawing?) {
  claim every stroke in waiting { stroke.reading is :ink(_) }
  claim if drawing is some(stroke) { stroke.veto is not none }
  claim identical(
    waiting.items().map(stroke => stroke.points),
    (old waiting).items().map(stroke => stroke.points),
  )
  claim identical(drawing?.points, (old drawing)?.points)

  for edit stroke in waiting { stroke.demote(:outdated) }
  if edit drawing is some(stroke) and stroke.veto is none { stroke.veto = :outdated }
}

fn Waiting.is_continued_by(self, start: Point, now: Duration) -> Bool {
  @trail is some(trail) and trail.is_continued_by(start, now)
}

fn Waiting.demote(edit self, reason: Reason) {
  if @reading is :mark(_) { @reading = :ink(reason) }
}
