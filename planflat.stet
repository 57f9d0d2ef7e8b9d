// Flattens text DXF drawings into one plan, with their blocks expanded and their inherited layers
// and colors resolved. It reads and writes no files: the caller passes bytes, and gets text back.

must only panic explicitly
must terminate

import vectors { vec3 }
import ./dxf/drawing { Drawing }
import ./dxf/sections { Ignored }
import ./dxf/units { Unit }
import ./dxf/write { write_plan }
import ./flat/expand { Budget, expand }
import ./flat/plan { Choice, Omission, Plan, PlanLayer, shape_total }
import ./geometry/transform { Transform }
import ./problem { Problem }

export const default_max_pieces = 2_000_000
export const default_max_bytes = 1_000_000_000

pub data Options {
  layers: Choice = :all,
  // The most that all the drawings together may expand to, on all layers. Each shape is a piece,
  // and so is each copy of a block. A polyline is one for each vertex.
  max_pieces: Size = default_max_pieces,
  // The largest that the flat drawing may be.
  max_bytes: Size = default_max_bytes,
}

// What was done to one of the drawings.
pub data Source {
  // The unit that its header gives.
  unit: Unit,
  // What its lengths were multiplied by, to put them in the plan's unit.
  scale: F64,
  ignored: Ignored,
}

pub data Report {
  // The flat drawing's unit, which is that of the first drawing that gives one.
  unit: Unit,
  // One for each drawing, in order.
  sources: List<Source>,
  // Every layer of the drawings, including those that weren't chosen.
  layers: List<PlanLayer>,
  omissions: List<Omission>,
}

pub data Flat { dxf: Text, report: Report }

// `drawing` is the position of the one that was being read, if there was one, counting from 0.
pub data Refusal { drawing: Size?, problem: Problem }

// Combines the drawings, each at its own coordinates, and writes the chosen layers. To find out
// which layers there are, choose none and read the report.
export fn flatten(drawings: [[u8]], options: Options) -> Flat fails Refusal {
  // **The limits.**
  claim if succeeds { shape_total(result.report.layers) <= options.max_pieces }
  claim if succeeds { result.dxf.size <= options.max_bytes }

  var job = Job { plan: Plan.new(options.layers), budget: Budget.new(options.max_pieces) }
  for at, file in drawings {
    job.add(file) catch problem { fail Refusal { drawing: at, problem } }
  }

  job.finish(options.max_bytes) catch problem { fail Refusal { drawing: none, problem } }
}

// Says what's wrong, in a phrase for the person who chose the drawings.
export fn describe(problem: Problem) -> Text { "{problem}" }

type Job { plan: Plan, budget: Budget, unit: Unit = :unstated, sources: List<Source> = [] }
  claim shape_total(@plan.layers) <= @budget.spent

fn Job.add(edit self, file: [u8]) {
  drawing = Drawing.parse(file)
  if @unit is :unstated { @unit = drawing.unit }
  scale = drawing.unit.scale_to(@unit)
  to_plan = Transform.scale(vec3(scale, scale, scale))
  @plan.add(drawing.layers, expand(drawing, to_plan, edit @budget))
  @sources.push(Source { unit: drawing.unit, scale, ignored: drawing.ignored })
}

fn Job.finish(self, max_bytes: Size) -> Flat {
  @plan.check_choice()
  report = Report {
    unit: @unit,
    sources: @sources,
    layers: @plan.layers,
    omissions: @plan.omissions(),
  }

  Flat { dxf: write_plan(@plan, @unit, max_bytes), report }
}
