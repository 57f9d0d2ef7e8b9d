import /dxf/samples { block, drawing, insert, line }

const layers: List<Text> = ["LAYER 2=Trees 62=3", "LAYER 2=Park 62=4", "LAYER 2=Trunks 62=34"]

fn expanded(
  blocks: [Text],
  model: [Text],
  limit: Size = 1000,
  tolerance: F64? = none,
) -> Expansion {
  var budget = Budget.new(limit)
  expand(Drawing.parse(drawing(layers, blocks, model)), tolerance, Transform {}, edit budget)
}

// Lists each shape's layer and color. Trees is layer 1, Park is 2 and Trunks is 3.
fn Expansion.looks(self) -> List<Text> {
  @shapes.map(placed => "{placed.look.layer}/{placed.look.color}")
}

fn Expansion.places(self) -> List<Text> {
  @shapes.map(placed => match placed.shape {
    :line(line) => "{line.start.x},{line.start.y} to {line.end.x},{line.end.y}"
    :arc(arc) => "{arc.circle.center.x},{arc.circle.center.y} from {arc.start} to {arc.end}"
    :circle(_) | :polyline(_) => panic("these samples have only lines and arcs")
  })
}

test "a layer is inherited from the nearest placement that has one" {
  blocks: List<Text> = [
    block("Oak", [line(), line("8=Trunks")]),
    block("Row", [insert("Oak"), insert("Oak", "8=Trees")]),
  ]

  expect expanded(blocks, [insert("Row", "8=Park")]).looks() == ["2/4", "3/34", "1/3", "3/34"]
  expect expanded(blocks, [insert("Row")]).looks() == ["0/7", "3/34", "1/3", "3/34"]
}

test "a color by block is inherited through each placement that asks for it" {
  row: List<Text> = [
    insert("Oak", "62=0"),
    insert("Oak", "62=5"),
    insert("Oak"),
    insert("Oak", "8=Trees"),
  ]
  blocks: List<Text> = [block("Oak", [line("8=Trunks 62=0")]), block("Row", row)]
  expect expanded(blocks, [insert("Row", "8=Park 62=1")]).looks() == ["3/1", "3/5", "3/4", "3/3"]
}

test "nested blocks are moved from their base points, turned and mirrored" {
  blocks: List<Text> = [
    "BLOCK 2=Door 10=1 20=1 LINE 10=1 20=1 11=3 21=1 ARC 10=1 20=1 40=2 50=0 51=90 ENDBLK",
    block("House", ["INSERT 2=Door 10=5 20=0 50=90"]),
  ]

  mirrored = each("INSERT 2=House 10=100 20=50 41=-1", "INSERT 2=House 10=-100 20=50 230=-1")
  expect expanded(blocks, [mirrored]).places() == ["95,50 to 95,52", "95,50 from 0 to 90"]
}

test "an arc in a plane that's turned over is mirrored" {
  expect expanded([], ["ARC 10=5 20=2 40=1 50=0 51=90 230=-1"]).places() == ["-5,2 from 90 to 180"]
}

test "a block that's stood upright is seen from above" {
  wall = block("Wall", ["LINE 10=1 20=2 30=3 11=4 21=5 31=6", "CIRCLE 10=0 20=0 40=1"])
  expansion = expanded([wall], [insert("Wall", "210=1 230=0")])
  expect expansion.places() == ["3,1 to 6,4"]
  expect expansion.omitted.get(Omitted { kind: "CIRCLE", reason: :distorted }) == 1
}

test "a stretch that's undone by an outer placement leaves an arc round" {
  blocks: List<Text> = [
    block("A", ["ARC 10=1 20=1 40=1 50=0 51=90"]),
    block("B", [insert("A", "41=2")]),
  ]
  expect expanded(blocks, [insert("B", "42=2")]).places() == ["2,2 from 0 to 90"]
}

test "a grid is placed row by row" {
  expect expanded([block("Bay", [line()])], [insert("Bay", "70=2 71=2 44=3 45=6")]).places()
    == ["0,0 to 1,0", "3,0 to 4,0", "0,6 to 1,6", "3,6 to 4,6"]
}

test "what's left out is counted each time that it's placed" {
  blocks: List<Text> = [
    block("Oak", ["HATCH", "CIRCLE 10=0 20=0 40=1"]),
    block("Unused", ["SPLINE"]),
  ]
  expansion = expanded(blocks, ["HATCH", insert("Oak", "70=3"), insert("Oak", "41=2")])
  expect expansion.shapes.size == 3 and expansion.omitted.size == 2
  expect expansion.omitted.get(Omitted { kind: "HATCH", reason: :unsupported }) == 5
  expect expansion.omitted.get(Omitted { kind: "CIRCLE", reason: :distorted }) == 1
}

test "the limit counts copies, shapes, vertices and what's left out" {
  blocks: List<Text> = [block("Hut", [line(), "TEXT", "LWPOLYLINE 10=0 20=0 10=1 20=0 10=1 20=1"])]
  expect expanded(blocks, [insert("Hut", "70=2")], limit: 12) succeeds
  expect expanded(blocks, [insert("Hut", "70=2")], limit: 11) fails :too_many_pieces(11)
}

test "blocks that double at each level are refused, even if they hold no shapes" {
  var blocks: List<Text> = [block("B0", [])]
  for level in 1..=100 {
    blocks.push(block("B{level}", List.filled(2, insert("B{level - 1}"))))
  }

  expect expanded(blocks, [insert("B100")]) fails :too_many_pieces(1000)
  expect expanded(blocks, [insert("B0", "70=32767 71=32767")]) fails :too_many_pieces(1000)
}

test "a shape that's scaled past the largest number is refused" {
  blocks: List<Text> = [block("A", [line()]), block("B", [insert("A", "41=1e200")])]
  expect expanded(blocks, [insert("B", "41=1e200")]) fails :out_of_range
}

// ---- With a tolerance

const oak: List<Text> = [block("Oak", [line(), "CIRCLE 62=0 10=0 20=0 40=2", line("8=Trunks")])]

fn Expansion.vertex_count(self, at: Size) -> Size {
  :polyline(polyline) = @shapes[at].shape else panic("not a polyline")
  polyline.vertices.size
}

test "a stretched curve becomes a polyline, with its look and its place in the order" {
  expansion = expanded(oak, [insert("Oak", "8=Trees 62=1 41=2")], tolerance: 0.01)
  expect expansion.looks() == ["1/3", "1/1", "3/34"] and expansion.omitted.is_empty()
  expect expansion.shapes[1].shape is :polyline(_)
}

test "a curve that's still round isn't traced, however fine the tolerance is" {
  model: List<Text> = [insert("Oak", each("41=-2 42=2", "41=1.0000001", "43=5"))]
  expect expanded(oak, model, tolerance: 1e-300).shapes == expanded(oak, model).shapes
}

test "the limit counts each vertex of a traced shape once" {
  curve: Text = each(
    "CIRCLE 10=0 20=0 40=2",
    "ARC 10=0 20=0 40=2 50=0 51=90",
    "LWPOLYLINE 10=0 20=0 10=4 20=0 42=1 10=4 20=3",
  )
  model: List<Text> = ["{curve} 220=0.6 230=0.8"]
  tolerance = each(0.01, 100.0)
  count = expanded([], model, tolerance: tolerance).vertex_count(0)
  expect expanded([], model, count, tolerance) succeeds
  expect expanded([], model, count - 1, tolerance) fails :too_many_pieces(_)
}

test "too fine a tolerance is refused before any vertex is made" {
  tolerance = each(1e-9, 1e-25, 1e-300, 5e-324)
  expect expanded(oak, [insert("Oak", "41=2")], tolerance: tolerance) fails :too_many_pieces(1000)
}

test "a traced shape that's past the largest number is refused" {
  far: List<Text> = [block("Far", ["CIRCLE 10=1e308 20=0 40=1"])]
  expect expanded(far, [insert("Far", "41=2")], tolerance: 0.01) fails :out_of_range
}
