// Rules about a whole session with a Proofreader. This file is only here for its proofs, and the
// package's users can't import it.

import ./proofmarks { Layout, Outcome, Point, Proofreader }
import ./src/marks

pub type Call =
  | pen_down(Point, Duration)
  | pen_move(Point)
  | pen_up(Duration)
  | pen_cancel
  | set_layout(Layout)
  | poll(Duration)

// A stroke as the caller saw it. It's outdated if `shown` was behind the text when the pen came
// down, or if the text changed or moved before the stroke came back.
pub data Stroke { points: List<Point>, shown: Layout, is_outdated: Bool }

// What a caller can write down without looking inside the Proofreader.
pub data Diary {
  shown: Layout,
  is_behind: Bool = false,
  is_pen_down: Bool = false,
  strokes: List<Stroke> = [],
  outcomes: List<Outcome> = [],
}

// Makes any calls in any order, and then lifts the pen and waits for what's left.
pub fn session(shown: Layout, pause: Duration, calls: [Call]) -> Diary {
  claim never panics
  claim terminates

  // Each stroke comes back once, in the order drawn.
  claim result.outcomes.size == result.strokes.size == calls.count(call => call is :pen_down(_, _))
  claim every index, outcome in result.outcomes { is_outcome_of(result.strokes[index], outcome) }

  var reader = Proofreader.new(shown, pause), diary = Diary { shown }
  for index, call in calls {
    invariant agree(reader, diary)
    invariant diary.strokes.size == calls[..index].count(done => done is :pen_down(_, _))

    make(edit reader, edit diary, call)
  }

  make(edit reader, edit diary, :pen_cancel)
  while diary.outcomes.size < diary.strokes.size {
    invariant agree(reader, diary) and not diary.is_pen_down
    decreases diary.strokes.size - diary.outcomes.size

    make(edit reader, edit diary, :poll(end_of_time))
  }

  diary
}

const end_of_time = Duration.from_seconds(Int.max_value())

// Ink has the points that were drawn. An edit is what those points mean on the layout that they
// were drawn on, and that layout was still current.
spec fn is_outcome_of(stroke: Stroke, outcome: Outcome) -> Bool {
  match outcome {
    :ink(points, _) => identical(points, stroke.points)
    :edited(done) => not stroke.is_outdated
      and if marks.read_stroke(stroke.shown, stroke.points) returns reading {
        reading is :mark(mark) and if mark.apply(stroke.shown) returns wanted { done == wanted }
      }
  }
}

spec fn agree(reader: Proofreader, diary: Diary) -> Bool {
  returned = diary.outcomes.size
  returned + reader.strokes().size == diary.strokes.size
    and reader.is_pen_down() == diary.is_pen_down
    and identical(reader.shown(), diary.shown)
    and reader.is_behind() == diary.is_behind
    and (every index, outcome in diary.outcomes { is_outcome_of(diary.strokes[index], outcome) })
    and every index, points in reader.strokes() {
      stroke = diary.strokes[returned + index]
      identical(points, stroke.points)
        and if reader.may_edit(index) {
          not stroke.is_outdated and identical(stroke.shown, diary.shown)
        }
    }
}

fn make(edit reader: Proofreader, edit diary: Diary, call: Call) {
  proved require agree(reader, diary)
  claim agree(reader, diary)

  match call {
    :pen_down(point, now) => {
      reader.pen_down(point, now)
      diary.strokes.push(Stroke {
        points: [point],
        shown: diary.shown,
        is_outdated: diary.is_behind,
      })

      diary.is_pen_down = true
    }
    :pen_move(point) => {
      reader.pen_move(point)
      if diary.is_pen_down and edit diary.strokes.last() is some(stroke) {
        stroke.points.push(point)
      }
    }
    :pen_up(now) => {
      reader.pen_up(now)
      diary.is_pen_down = false
    }
    :pen_cancel => {
      reader.pen_cancel()
      diary.is_pen_down = false
    }
    :set_layout(shown) => {
      reader.set_layout(shown)
      diary.is_behind = false
      if shown != diary.shown {
        diary.shown = shown
        diary.outdate()
      }
    }
    :poll(now) => {
      outcome = reader.poll(now) else return
      diary.outcomes.push(outcome)
      if outcome is :edited(done) and done.text != diary.shown.text() {
        diary.is_behind = true
        diary.outdate()
      }
    }
  }
}

fn Diary.outdate(edit self) {
  for index in @outcomes.size..@strokes.size { @strokes[index].is_outdated = true }
}
