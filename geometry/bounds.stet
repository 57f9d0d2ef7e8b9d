// Finds what's inside a window of one edge of a shape, once the window has been moved to 0,0.
//
// Rounding seldom puts a point exactly on a side, so a point within a small margin of one is *on*
// it, and only a point that's further out is *beyond* it. The rule for an edge is:
//
// 1. Where an edge goes beyond a side, it's cut at the side itself, and keeps only what's strictly
//    inside. Otherwise that side doesn't cut it, so an edge that stays on a side is kept.
// 2. Only what's *beside* the window counts for that, which is what lies between the side's two
//    ends. An edge along a side may drift beyond it once it's past the corner.
// 3. A curve that's never further in than on a side, and goes beyond it beside the window, only
//    touches that side and leaves nothing. But one that's as good as straight is cut like a line.
// 4. What's left is dropped as a point if it's no longer than the margin, unless it's a whole edge.

import vectors { vec2 }
import ./edge as edges { Edge, Side, Station, distance }

pub type Bounds { width: F64, height: F64, margin: F64 }

// The margin as a part of the window's longer side. An edge can be a margin out of place and lose a
// stretch that's a margin long, which together come to a millionth.
const relative_margin = 0.5e-6

pub fn Bounds.new(width: F64, height: F64) -> Bounds {
  Bounds { width, height, margin: max(width, height) * relative_margin }
}

// Two sides that face each other, and how long each of them is. The window is where two bands
// cross.
data Band { sides: [Side; 2], length: F64 }

fn Bounds.left_and_right(self) -> Band {
  left = Side { inward: vec2(1.0, 0.0), position: 0.0 }
  Band { sides: [left, Side { inward: vec2(-1.0, 0.0), position: -@width }], length: @height }
}

fn Bounds.bottom_and_top(self) -> Band {
  bottom = Side { inward: vec2(0.0, 1.0), position: 0.0 }
  Band { sides: [bottom, Side { inward: vec2(0.0, -1.0), position: -@height }], length: @width }
}

// Some or all of the edge at position `edge` in a shape. `length` is measured along chords.
pub data Stretch {
  edge: Size,
  start: Station,
  end: Station,
  length: F64,
  is_from_start: Bool,
  is_to_end: Bool,
}

pub fn Stretch.is_whole(self) -> Bool { @is_from_start and @is_to_end }

// Returns what's inside of the edge at position `at` in a shape.
pub fn Bounds.stretches_of(self, edge: Edge, at: Size) -> List<Stretch> {
  claim every stretch in result { stretch.edge == at }

  var stretches = List<Stretch>()
  for next in 1..edge.stations.size {
    (start, end) = @inside_of(span_to(edge, next), edge.curvature) else continue
    length = distance(start.point, end.point)
    is_to_end = end == edge.end()
    if edit stretches.last() is some(last) and last.end == start {
      last = Stretch { ..last, end, length: last.length + length, is_to_end }
    } else {
      is_from_start = start == edge.start()
      stretches.push(Stretch { edge: at, start, end, length, is_from_start, is_to_end })
    }
  }

  if stretches.is_empty()
      or @only_touches(edge, @left_and_right(), @bottom_and_top())
      or @only_touches(edge, @bottom_and_top(), @left_and_right()) {
    return []
  }

  // A whole edge is kept however short it is, since a polyline may have nothing but short ones.
  stretches.retain(stretch => stretch.is_whole() or not @is_point(stretch.length))
  stretches
}

// The two ends of some of an edge, between which neither x nor y turns back. So it's beyond a side
// only if one of its ends is.
type Span = (Station, Station)

fn span_to(edge: Edge, next: Int) -> Span {
  require 0 < next < edge.stations.size

  (edge.stations[next - 1], edge.stations[next])
}

fn length_of(span: Span?) -> F64 {
  if span is some((start, end)) { distance(start.point, end.point) } else { 0.0 }
}

// ---- 1. An edge is cut where it goes beyond a side

fn Bounds.is_beyond(self, side: Side, station: Station) -> Bool {
  side.depth(station.point) < -@margin
}

fn Bounds.goes_beyond(self, side: Side, span: Span) -> Bool {
  @is_beyond(side, span.0) or @is_beyond(side, span.1)
}

// As a call, this slows a whole site down by about a tenth.
inline fn Bounds.clip_to(self, band: Band, span: Span, curvature: F64) -> Span? {
  var start = span.0, end = span.1
  for side in band.sides {
    if @is_beyond(side, start) {
      if side.depth(end.point) <= 0.0 { return none }
      start = side.crossing(start, end, curvature)
    } else if @is_beyond(side, end) {
      if side.depth(start.point) <= 0.0 { return none }
      end = side.crossing(start, end, curvature)
    }
  }

  (start, end)
}

// ---- 2. Only what's beside the window counts

fn Bounds.inside_of(self, span: Span, curvature: F64) -> Span? {
  // A span that stays in one band is all beside the window, for the sides of the other.
  if not @left_and_right().sides.any(side => @goes_beyond(side, span)) {
    return @clip_to(@bottom_and_top(), span, curvature)
  }

  if not @bottom_and_top().sides.any(side => @goes_beyond(side, span)) {
    return @clip_to(@left_and_right(), span, curvature)
  }

  // This span could run along a side of either band. Clipping to that band first would judge it by
  // what's past the corner, and could only leave less. So the longer answer is the right one.
  one = @clip_in_turn(@left_and_right(), @bottom_and_top(), span, curvature)
  other = @clip_in_turn(@bottom_and_top(), @left_and_right(), span, curvature)
  if length_of(other) - length_of(one) > @margin { other } else { one }
}

fn Bounds.clip_in_turn(self, first: Band, second: Band, span: Span, curvature: F64) -> Span? {
  @clip_to(second, try @clip_to(first, span, curvature), curvature)
}

// ---- 3. A curve that only touches a side leaves nothing

// Rounding can push such a curve just inside. What's there is far longer than it's deep, so it
// wouldn't be dropped as a point. This tries the sides of `band`, which `across` runs across.
fn Bounds.only_touches(self, edge: Edge, band: Band, across: Band) -> Bool {
  @is_curved_along(band, edge.curvature)
    and band.sides.any(
      side => edge.stations.all(station => side.depth(station.point) <= @margin)
        and any next in 1..edge.stations.size {
          @clip_to(across, span_to(edge, next), edge.curvature) is some(beside)
            and @goes_beyond(side, beside)
        }
    )
}

// Says that a curve bends too much to stay on one of these sides for all of its length. One that
// could is as good as straight.
fn Bounds.is_curved_along(self, band: Band, curvature: F64) -> Bool {
  // A shallow arc of radius r rises length² / 8r above its chord.
  rise = curvature.abs() * band.length * band.length / 8.0

  // What's on a side is a strip that reaches one margin in and one out.
  rise > 2.0 * @margin
}

// ---- 4. What's very short is a point

pub fn Bounds.is_point(self, length: F64) -> Bool { length <= @margin }
