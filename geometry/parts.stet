// Joins the stretches that a window leaves of a shape, and makes a shape of each unbroken run.

import vectors { Vec3 }
import ./bounds { Stretch }
import ./edge as edges { Station }
import ./shape { Arc, Circle, Line, Polyline, Shape, Vertex }
import ./transform { Vector }

// The shape has `count` edges, and this takes the first to follow the last.
fn leads_to(stretch: Stretch, next: Stretch, count: Size) -> Bool {
  following = if stretch.edge + 1 == count { 0 } else { stretch.edge + 1 }
  stretch.is_to_end and next.is_from_start and next.edge == following
}

// Gathers the stretches into runs that have no break.
pub fn joined(stretches: [Stretch], count: Size, is_closed: Bool) -> List<List<Stretch>> {
  proved require every stretch in stretches { stretch.edge < count }
  claim every run in result {
    every stretch in run { stretch.edge < count }
  }

  var runs = List<List<Stretch>>()
  for stretch in stretches {
    if edit runs.last() is some(run)
        and run.last() is some(last)
        and leads_to(last, stretch, count) {
      run.push(stretch)
    } else {
      runs.push([stretch])
    }
  }

  if is_closed
      and runs.size > 1
      and stretches.first() is some(first)
      and stretches.last() is some(last)
      and leads_to(last, first, count) {
    opening = runs.remove(0)
    runs[runs.size - 1].append(opening)
  }

  runs
}

pub fn part_of(shape: Shape, run: [Stretch]) -> Shape? {
  proved require every stretch in run { stretch.edge < shape.edge_count() }

  start = (try run.first()).start
  end = (try run.last()).end
  match shape {
    :line(_) => :line(Line { start: position(start), end: position(end) })
    :arc(arc) => arc_between(arc.circle, arc.start + start.turned, arc.start + end.turned)
    :circle(circle) => arc_between(circle, start.turned, end.turned)
    :polyline(polyline) => {
      var vertices = run.map(stretch => Vertex {
        point: position(stretch.start),
        bulge: if stretch.is_whole() {
          polyline.vertices[stretch.edge].bulge
        } else {
          ((stretch.end.turned - stretch.start.turned) / 4.0).to_radians().tan()
        },
      })

      vertices.push(Vertex { point: position(end) })
      :polyline(Polyline { vertices, is_closed: false })
    }
  }
}

fn position(station: Station) -> Vector { Vec3.of(station.point, 0.0) }

// On a vast circle the two angles can round to one, which a cutter might take for all of it.
fn arc_between(circle: Circle, start: F64, end: F64) -> Shape? {
  arc = Arc { circle, start: start.floor_mod(360.0), end: end.floor_mod(360.0) }
  if arc.start == arc.end { none } else { :arc(arc) }
}
