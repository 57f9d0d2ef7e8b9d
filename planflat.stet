// Flattens text DXF drawings into one plan, with their blocks expanded and their inherited layers
// and colors resolved. It reads and writes no files: the caller passes bytes, and gets text back.

must only panic explicitly
must terminate

import printf
import vectors { vec3 }
import ./dxf/drawing { Drawing }
import ./dxf/entities { Omitted }
import ./dxf/format { dxf_text }
import ./dxf/sections { Ignored }
import ./dxf/units { Unit }
import ./dxf/write { write_pattern }
import ./flat/combined { CombinedUnit }
import ./flat/expand { Budget, expand }
import ./flat/inventory { Inventory, drawing_in, inventory_of, stated_unit }
import ./flat/marks { Mark, accounts_for, left_by, respelled, shape_total, times_reported, wanted }
import ./flat/pattern { Pattern, can_scale, is_new_layer, scaled }
import ./flat/plan { Choice, Omission, Plan, PlanLayer, plan_is_faithful }
import ./geometry/transform { Transform }
import ./geometry/window { Window }
import ./problem { Problem }

export const default_max_pieces = 2_000_000
export const default_max_bytes = 1_000_000_000

pub data Options {
  layers: Choice = :all,
  // The most that all the drawings together may expand to, on all layers. Each shape is a piece,
  // and so is each copy of a block. A polyline is one for each vertex, and so is a shape that
  // the tolerance turns into one.
  max_pieces: Size = default_max_pieces,
  // The largest that the flat drawing may be.
  max_bytes: Size = default_max_bytes,
  // The drawings' unit, if none of them states one. Otherwise theirs is used, and the report
  // says so if it's a different one.
  unit: Unit = :unstated,
  // With 500, the plan is written in millimeters at 1:500.
  scale: F64? = none,
  // Only what's inside is written, with the window's corner at 0,0 and its width along the x axis.
  // It's in the drawings' combined coordinates and unit, at full size.
  window: Window? = none,
  // The name of a new layer, on which the window's outline is written last. No count includes it.
  frame: Text? = none,
  // A shape whose curves are stretched or tilted is written as short lines that stay this near to
  // them, and isn't left out. It's a length in the flat drawing, so with a scale it's millimeters.
  tolerance: F64? = none,
}

// Refuses the settings that would be wrong for any drawings.
fn Options.check(self) {
  if @window is some(window) {
    is_placed = window.x.is_finite() and window.y.is_finite() and window.degrees.is_finite()
    has_area = is_positive(window.width) and is_positive(window.height)
    if not (is_placed and has_area) { fail Problem.bad_window }
  }

  if @scale is some(scale) and not is_positive(scale) { fail Problem.bad_scale }
  if @frame is not none and @window is none { fail Problem.frame_without_window }
  if @tolerance is some(tolerance) and not is_positive(tolerance) { fail Problem.bad_tolerance }
}

fn is_positive(number: F64) -> Bool { number.is_finite() and number > 0.0 }

// Returns the tolerance as a length in the drawings' combined unit, before the scale is applied.
fn Options.full_size_tolerance(self, drawings: [[u8]]) -> F64? {
  claim if succeeds { identical(result, @tolerance_in(stated_unit(drawings))) }

  tolerance = try @tolerance
  scale = @scale else return tolerance
  combined = read_ahead_for_unit(drawings, @unit)
  factor = combined.factor_to_model(scale) catch problem { fail Refusal { drawing: none, problem } }
  tolerance / factor
}

// A drawing with no unit is expanded before the one that gives it a unit, and its short lines can't
// wait for that. Each is dropped and read again later, so that only one is in memory at a time.
fn read_ahead_for_unit(drawings: [[u8]], given: Unit) -> CombinedUnit {
  claim if succeeds {
    result.given == given and result.stated == stated_unit(drawings)
  }

  var combined = CombinedUnit.new(given)
  for at, file in drawings {
    invariant combined.given == given and not combined.is_settled()
    invariant stated_unit(drawings[..at]) is :unstated

    drawing = Drawing.parse(file) catch problem { fail Refusal { drawing: at, problem } }
    combined.add(drawing.unit)
    if combined.is_settled() { break }
  }

  combined
}

// What was done to one of the drawings.
pub data Source {
  // The unit that its header gives.
  unit: Unit,
  // The factor that its lengths were multiplied by, to put them in the drawings' combined unit. It
  // doesn't include the model's scale, which is applied after that.
  scale: F64,
  ignored: Ignored,
}

pub data Report {
  // The flat drawing's unit. With a scale it's millimeters. Otherwise it's the drawings' combined
  // unit, which is that of the first one that gives one, or else the caller's.
  unit: Unit,
  // One for each drawing, in order.
  sources: List<Source>,
  // Every layer of the drawings, including those that weren't chosen.
  layers: List<PlanLayer>,
  omissions: List<Omission>,
  // The drawings' combined unit, if the caller gave a different one, which then wasn't used.
  unit_used_instead: Unit?,
}

pub data Flat { dxf: Text, report: Report }

// `drawing` is the position of the one that was being read, if there was one, counting from 0.
pub data Refusal { drawing: Size?, problem: Problem }

// Combines the drawings, each at its own coordinates, and writes the chosen layers. To find out
// which layers there are, choose none and read the report.
export fn flatten(drawings: [[u8]], options: Options) -> Flat fails Refusal {
  // No drawing is passed over.
  claim if succeeds {
    every file in drawings { drawing_in(file) is not none }
  }

  claim if succeeds {
    result.is_true_to(inventory_of(drawings, options.tolerance_in(stated_unit(drawings))), options)
  }

  claim if options.frame is not none and options.window is none { fails }
  claim if options.tolerance is some(length) and not (length.is_finite() and length > 0.0) { fails }

  // **The limits.**
  claim if succeeds { shape_total(result.report.layers) <= options.max_pieces }
  claim if succeeds { result.dxf.size <= options.max_bytes }

  options.check() catch problem { fail Refusal { drawing: none, problem } }

  tolerance = options.full_size_tolerance(drawings)
  var job = Job {
    plan: Plan.new(options.layers, options.window),
    budget: Budget.new(options.max_pieces),
    combined: CombinedUnit.new(options.unit),
  }

  for at, file in drawings {
    invariant identical(job.inventory(), inventory_of(drawings[..at], tolerance))
    invariant every each in drawings[..at] { drawing_in(each) is not none }
    invariant job.plan.choice == options.layers and job.budget.limit == options.max_pieces
    invariant identical(job.plan.window, options.window) and job.combined.given == options.unit

    job.add(file, tolerance) catch problem { fail Refusal { drawing: at, problem } }
  }

  job.finish(options) catch problem { fail Refusal { drawing: none, problem } }
}

spec fn Flat.is_true_to(self, shown: Inventory, options: Options) -> Bool {
  // **Only the chosen layers.** The text has what the window leaves of every shape that ends up on
  // one. **The frame** comes after those, on a layer of its own, and there's nothing else.
  chosen = respelled(left_by(options.window, wanted(shown.marks, options.layers)), @report.layers)
  frames = options.frames()
  layers =
    @report.layers + frames.map(frame => PlanLayer { name: frame.layer, color: 7, is_chosen: true })

  // **The scale.** All of them are scaled by one factor.
  full_size_unit = if shown.unit is :unstated { options.unit } else { shown.unit }
  unit = if options.scale is none { full_size_unit } else { Unit.millimeters }
  factor = options.scale.map(scale => full_size_unit.scale_to(:millimeters) / scale)
  cuts = if factor is some(given) { scaled(chosen + frames, given) } else { chosen + frames }

  // **Units.** The report says so if the caller's isn't the one that was used.
  is_overruled = options.unit is not :unstated and options.unit != full_size_unit

  @dxf == dxf_text(unit, layers, cuts)
    and @report.unit == unit
    and (if is_overruled {
      @report.unit_used_instead == full_size_unit
    } else {
      @report.unit_used_instead is none
    })
    and (if factor is some(given) {
      full_size_unit is not :unstated and can_scale(chosen + frames, given)
    })
    and (every frame in frames { is_new_layer(frame.layer, @report.layers) })
    // **Nothing goes missing.** The report counts each shape on its layer, or else by its kind.
    and accounts_for(@report.layers, shown.marks, options.layers, options.window)
    and every omitted: Omitted {
      times_reported(@report.omissions, omitted) == shown.left_out.count_of(omitted)
    }
}

// **The tolerance.** It's a length in the flat drawing, so this undoes the scale's factor. `stated`
// is the unit that the drawings give.
spec fn Options.tolerance_in(self, stated: Unit) -> F64? {
  full_size_unit = if stated is :unstated { @unit } else { stated }
  scale = @scale else return @tolerance
  @tolerance.map(length => length / (full_size_unit.scale_to(:millimeters) / scale))
}

// The frame, if there is one.
spec fn Options.frames(self) -> [Mark] {
  if @frame is some(layer) and @window is some(window) {
    [Mark { shape: window.outline(), layer, color: 7 }]
  } else {
    []
  }
}

// Says what's wrong, in a phrase for the person who chose the drawings.
export fn describe(problem: Problem) -> Text { printable("{problem}") }

// Returns a unit's name in words, such as "survey feet".
export fn unit_name(unit: Unit) -> Text { unit.name.replace("_", " ") }

// Replaces the control characters in a name or a kind, so that it can't forge or erase other lines.
export fn printable(text: Str) -> Text { printf.replace_control_chars(text) }

type Job { plan: Plan, budget: Budget, combined: CombinedUnit, sources: List<Source> = [] }
  claim shape_total(@plan.layers) <= @budget.spent
  claim @plan.marks.size + @plan.left_out.size <= @budget.spent

spec fn Job.inventory(self) -> Inventory {
  Inventory { unit: @combined.stated, marks: @plan.marks, left_out: @plan.left_out }
}

fn Job.add(edit self, file: [u8], tolerance: F64?) {
  claim if succeeds {
    drawing_in(file) is some(added)
      and identical(@inventory(), (old self).inventory().and_then(added, tolerance))
  }

  claim @plan.choice == old @plan.choice and @budget.limit == old @budget.limit
  claim identical(@plan.window, old @plan.window) and @combined.given == old @combined.given

  drawing = Drawing.parse(file)
  @combined.add(drawing.unit)
  factor = @combined.factor_from(drawing.unit)
  to_plan = Transform.scale(vec3(factor, factor, factor))
  @plan.add(drawing.layers, expand(drawing, tolerance, to_plan, edit @budget))
  @sources.push(Source { unit: drawing.unit, scale: factor, ignored: drawing.ignored })
}

fn Job.finish(take self, options: Options) -> Flat {
  proved require @plan.choice == options.layers and identical(@plan.window, options.window)
  proved require @combined.given == options.unit
  claim never panics
  claim if succeeds { result.is_true_to((old self).inventory(), options) }
  claim if succeeds {
    result.report.layers == old @plan.layers and result.dxf.size <= options.max_bytes
  }

  proof plan_is_faithful(@plan)
  @plan.check_choice()
  layers = @plan.layers
  omissions = @plan.omissions()

  var pattern = Pattern.new(take @plan, @combined.unit())
  if options.frame is some(name) and options.window is some(window) {
    pattern.add_frame(name, window.outline())
  }

  if options.scale is some(scale) { pattern.scale_to_model(@combined.factor_to_model(scale)) }

  unit_used_instead = @combined.used_instead()
  report = Report { unit: pattern.unit, sources: @sources, layers, omissions, unit_used_instead }
  Flat { dxf: write_pattern(pattern, options.max_bytes), report }
}
