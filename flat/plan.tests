import /dxf/drawing as linked { Drawing }
import /dxf/samples { block, drawing, insert, line }
import /geometry/transform { Transform }
import ./expand { Budget, expand }

fn plan_of(choice: Choice, files: [Text]) -> Plan {
  var plan = Plan.new(choice), budget = Budget.new(1000)
  for file in files {
    parsed = Drawing.parse(file)
    plan.add(parsed.layers, expand(parsed, none, Transform {}, edit budget))
  }

  plan.check_choice()
  plan
}

fn Plan.looks(self) -> List<Text> {
  @shapes.map(placed => "{@layers[placed.look.layer].name}/{placed.look.color}")
}

fn park() -> Text {
  oak = block("Oak", [line(), line("8=Trunks"), "TEXT"])
  drawing(["LAYER 2=Trees 62=3"], [oak], [insert("Oak", "8=Trees"), line("8=Roads"), "HATCH"])
}

fn street() -> Text {
  drawing(["LAYER 2=Roads 62=8", "LAYER 2=TREES 62=2"], [], [line("8=TREES"), "TEXT"])
}

test "a shape is chosen by the layer that it ends up on, and not by its placement's" {
  expect plan_of(:only(["trees"]), [park()]).looks() == ["Trees/3"]
  expect plan_of(:only(["Trunks"]), [park()]).looks() == ["Trunks/7"]
  expect plan_of(:only(["0"]), [park()]).looks() == []
  expect plan_of(:all, [park()]).looks() == ["Roads/7", "Trees/3", "Trunks/7"]
}

test "layers that aren't chosen are still counted" {
  plan = plan_of(:only([]), [park()])
  expect plan.shapes.is_empty() and not plan.layers.any(layer => layer.is_chosen)
  expect plan.layers.map(layer => "{layer.name} {layer.shape_count}")
    == ["0 0", "Trees 1", "Trunks 1", "Roads 1"]
}

test "drawings share layers by name, and their shapes keep their own colors" {
  plan = plan_of(:only(["Trees"]), [park(), street()])
  expect plan.looks() == ["Trees/3", "Trees/2"]
  expect plan.layers[1]
    == PlanLayer { name: "Trees", color: 3, is_chosen: true, shape_count: 2, whole: 2 }
}

test "what's left out is added up, and sorted by kind" {
  expect plan_of(:only([]), [street(), park()]).omissions() == [
    Omission { kind: "HATCH", reason: :unsupported, count: 1 },
    Omission { kind: "TEXT", reason: :unsupported, count: 2 },
  ]
}

test "a chosen layer has to be in at least one drawing" {
  expect plan_of(:only(["Trunks"]), [street(), park()]) succeeds
  expect plan_of(:only(["Trees", "Trunks"]), [street()]) fails :unknown_layer("Trunks")
}
