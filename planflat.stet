// Flattens text DXF drawings into one plan, with their blocks expanded and their inherited layers
// and colors resolved. It reads and writes no files: the caller passes bytes, and gets text back.

import ./dxf/drawing { Drawing }
import ./dxf/write { write_plan }
import ./flat/expand { Budget, expand }
import ./flat/plan { Choice, Omission, Plan, PlanLayer }
import ./geometry/transform { Transform }
import ./problem { Problem }

export const default_max_pieces = 2_000_000
export const default_max_bytes = 1_000_000_000

pub data Options {
  layers: Choice = :all,
  // The most that all the drawings together may expand to, on all layers. Each shape is a piece,
  // and so is each copy of a block. A polyline is one for each vertex.
  max_pieces: Size = default_max_pieces,
  // The largest that the flat drawing may be.
  max_bytes: Size = default_max_bytes,
}

pub data Report {
  // Every layer of the drawings, including those that weren't chosen.
  layers: List<PlanLayer>,
  omissions: List<Omission>,
}

pub data Flat { dxf: Text, report: Report }

// `drawing` is the position of the one that was being read, if there was one, counting from 0.
pub data Refusal { drawing: Size?, problem: Problem }

// Combines the drawings, each at its own coordinates, and writes the chosen layers. To find out
// which layers there are, choose none and read the report.
export fn flatten(drawings: [[u8]], options: Options) -> Flat fails Refusal {
  var plan = Plan.new(options.layers), budget = Budget.new(options.max_pieces)
  for at, file in drawings {
    add_drawing(edit plan, file, edit budget) catch problem {
      fail Refusal { drawing: at, problem }
    }
  }

  finish(plan, options.max_bytes) catch problem { fail Refusal { drawing: none, problem } }
}

// Says what's wrong, in a phrase for the person who chose the drawings.
export fn describe(problem: Problem) -> Text { "{problem}" }

fn add_drawing(edit plan: Plan, file: [u8], edit budget: Budget) {
  drawing = Drawing.parse(file)
  plan.add(drawing.layers, expand(drawing, Transform {}, edit budget))
}

fn finish(plan: Plan, max_bytes: Size) -> Flat {
  plan.check_choice()
  report = Report { layers: plan.layers, omissions: plan.omissions() }
  Flat { dxf: write_plan(plan, max_bytes), report }
}
