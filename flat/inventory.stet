// Says what a list of files shows, once each has been read, for the claims to compare with. None of
// this runs.

import vectors { vec3 }
import /dxf/drawing { Drawing }
import /dxf/entities { Omitted }
import /dxf/units { Unit }
import /geometry/transform { Transform }
import ./marks { Mark, marks_on }
import ./shown { omitted_among, placed_among, shown_in }

// Every shape that's shown is in `marks` or in `left_out`, once for each time that it's shown.
pub spec data Inventory { unit: Unit, marks: List<Mark>, left_out: List<Omitted> }

pub fn drawing_in(file: [u8]) -> Drawing? {
  Drawing.parse(file) catch _ { none }
}

// The unit of the first file that states one.
pub spec fn stated_unit(files: [[u8]]) -> Unit {
  last = files.last() else return :unstated
  before = stated_unit(files[..files.size - 1])
  if before is :unstated and last.size <= Size.max_items() and drawing_in(last) is some(drawing) {
    drawing.unit
  } else {
    before
  }
}

// This passes over a file that can't be read, so a claim also has to say that there's none. The
// tolerance is in the drawings' combined unit.
pub spec fn inventory_of(files: [[u8]], tolerance: F64?) -> Inventory {
  claim result.unit == stated_unit(files)

  last = files.last() else return Inventory { unit: :unstated, marks: [], left_out: [] }
  before = inventory_of(files[..files.size - 1], tolerance)
  if last.size <= Size.max_items() and drawing_in(last) is some(drawing) {
    before.and_then(drawing, tolerance)
  } else {
    before
  }
}

pub spec fn Inventory.and_then(self, drawing: Drawing, tolerance: F64?) -> Inventory {
  unit = if @unit is :unstated { drawing.unit } else { @unit }
  factor = drawing.unit.scale_to(unit)
  shown = shown_in(drawing, tolerance, Transform.scale(vec3(factor, factor, factor)))
  Inventory {
    unit,
    marks: @marks + marks_on(drawing.layers, placed_among(shown)),
    left_out: @left_out + omitted_among(shown),
  }
}
