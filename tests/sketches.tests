// Makes up drawings at random, as plain data and as DXF text.

import random { Rng }
import /dxf/samples { feet, in_unit, inches, meters, millimeters, no_unit }

// A point in space, which becomes a Spot when it's seen from above.
pub type Point3 = (F64, F64, F64)

// `normal` says which way the item's plane faces. It needn't be one unit long.
pub data Item {
  layer: Text,
  color: Int,
  at: Point3,
  normal: Point3,
  is_invisible: Bool,
  is_on_sheet: Bool,
  what: What,
}

pub type What =
  | line(Point3)
  | circle(F64)
  | arc(Sweep)
  | trail(Trail)
  | place(Place)
  // The placement of another file.
  | reference
  // A kind that isn't supported.
  | other(Text)

pub data Sweep { radius: F64, start: F64, degrees: F64 }

// A polyline. Unless it's spatial, its corners are all at its item's height.
pub data Trail { form: Form, corners: List<Corner>, is_closed: Bool }
pub type Form = light | heavy | spatial
pub data Corner { at: Point3, bulge: F64 }

pub data Place { block: Size, degrees: F64, scale: Point3, columns: Size, rows: Size }

// A block. None of its flags should change how it's placed.
pub data Group { base: Point3, flags: Int, items: List<Item> }

// Each group places only those before it, and the last is the model. `unit` is the format's number,
// and `layers` has the name and color of each layer that's defined. `sheets` has the items of each
// print sheet that's kept in a block.
pub data Sketch {
  unit: Int,
  layers: List<(Text, Int)>,
  groups: List<Group>,
  sheets: List<List<Item>>,
}

pub const by_block = 0
pub const by_layer = 256
pub const defined_layers: List<Text> = ["0", "Trees", "Roads"]
pub const spacing = (7.0, 11.0)

pub fn pick<T: Copy + Owned>(edit rng: Rng, choices: [T]) -> T { choices[rng.below(choices.size)] }
fn random_length(edit rng: Rng) -> F64 { rng.float() * 20.0 - 10.0 }
fn random_angle(edit rng: Rng) -> F64 { F64(rng.below(96) * 15 - 720) }

pub fn in_any_case(edit rng: Rng, name: Str) -> Text {
  pick<Text>(edit rng, [name, name, name.upper_ascii(), name.lower_ascii()])
}

fn random_spot(edit rng: Rng) -> Point3 {
  (random_length(edit rng), random_length(edit rng), random_length(edit rng))
}

// Most planes are level, or few curves would stay round. Some lean by about 1/64, which is where
// the format changes how it chooses their axes.
fn random_normal(edit rng: Rng) -> Point3 {
  leans = [0.0, 0.01, -0.015, 0.016, -0.02]
  match rng.below(16) {
    0 => random_spot(edit rng)
    1 => pick(edit rng, [(1.0, 0.0, 0.0), (0.0, -2.0, 0.0)])
    2 | 3 => (pick(edit rng, leans), pick(edit rng, leans), pick(edit rng, [1.0, -1.0]))
    4..=6 => (0.0, 0.0, -1.0)
    else => (0.0, 0.0, 1.0)
  }
}

fn random_place(edit rng: Rng, block_count: Size) -> Place {
  sizes = [1.0, 1.0, 0.5, 2.0, 3.0]
  x = pick(edit rng, sizes)
  y = if rng.below(5) == 0 { pick(edit rng, sizes) } else { x }
  z = pick(edit rng, sizes)
  Place {
    block: rng.below(block_count),
    degrees: random_angle(edit rng),
    scale: (pick(edit rng, [x, -x]), pick(edit rng, [y, -y]), pick(edit rng, [z, -z])),
    columns: pick(edit rng, [1, 1, 2]),
    rows: pick(edit rng, [1, 1, 3]),
  }
}

fn random_trail(edit rng: Rng) -> Trail {
  form = pick(edit rng, Form.all)
  var corners = List<Corner>()
  for _ in 0..pick(edit rng, [0, 1, 2, 2, 2, 3, 3, 4, 4, 5]) {
    is_bent = form is not :spatial and rng.below(3) == 0
    bulge = if is_bent { pick(edit rng, [0.4, -1.0, 2.5]) } else { 0.0 }
    corners.push(Corner { at: random_spot(edit rng), bulge })
  }

  Trail { form, corners, is_closed: rng.below(2) == 0 }
}

fn random_item(edit rng: Rng, block_count: Size) -> Item {
  what: What = match rng.below(if block_count == 0 { 12 } else { 24 }) {
    0 | 1 => :line(random_spot(edit rng))
    2 | 3 => :circle(1.0 + rng.float())
    4 | 5 =>
      :arc(Sweep { radius: 2.0, start: random_angle(edit rng), degrees: F64(1 + rng.below(359)) })
    6..=9 => :trail(random_trail(edit rng))
    10 => :other(pick<Text>(edit rng, ["HATCH", "SPLINE"]))
    11 => :reference
    else => :place(random_place(edit rng, block_count))
  }

  layer = pick<Text>(edit rng, ["0", "0", "Trees", "Roads", "Undefined"])
  Item {
    layer: if defined_layers.has(layer) { in_any_case(edit rng, layer) } else { layer },
    color: pick(edit rng, [by_block, by_layer, 1 + rng.below(255)]),
    at: random_spot(edit rng),
    normal: random_normal(edit rng),
    is_invisible: rng.below(20) == 0,
    is_on_sheet: rng.below(20) == 0,
    what,
  }
}

pub fn random_sketch(edit rng: Rng) -> Sketch {
  var groups = List<Group>()
  for block_count in 0..4 {
    var items = List<Item>()
    for _ in 0..=rng.below(4) { items.push(random_item(edit rng, block_count)) }
    groups.push(Group { base: random_spot(edit rng), flags: pick(edit rng, [0, 1, 2, 67]), items })
  }

  var layers = List<(Text, Int)>()
  for name in defined_layers {
    layers.push((in_any_case(edit rng, name), 1 + rng.below(255)))
  }

  var sheets = List<List<Item>>()
  for _ in 0..rng.below(3) {
    sheets.push([random_item(edit rng, 3), random_item(edit rng, 3)])
  }

  unit = pick(edit rng, [no_unit, no_unit, inches, feet, millimeters, meters])
  Sketch { unit, layers, groups, sheets }
}

// ---- As DXF

fn point(code: Int, spot: Point3) -> Text {
  "{code}={spot.0} {code + 10}={spot.1} {code + 20}={spot.2}"
}

fn records_for(item: Item) -> Text {
  hidden = "60={Int(item.is_invisible)} 67={Int(item.is_on_sheet)}"
  common = "8={item.layer} 62={item.color} {hidden} {point(210, item.normal)}"
  at = point(10, item.at)
  match item.what {
    :line(end) => "LINE {common} {at} {point(11, end)}"
    :circle(radius) => "CIRCLE {common} {at} 40={radius}"
    :arc(arc) => "ARC {common} {at} 40={arc.radius} 50={arc.start} 51={arc.start + arc.degrees}"
    :trail(trail) => trail_records(trail, common, item.at.2)
    :other(kind) => "{kind} {common} {at}"
    :reference => "INSERT {common} {at} 2=Survey 70=2"
    :place(place) => {
      scale = "41={place.scale.0} 42={place.scale.1} 43={place.scale.2}"
      grid = "70={place.columns} 71={place.rows} 44={spacing.0} 45={spacing.1}"
      "INSERT {common} {at} 2=B{place.block} 50={place.degrees} {scale} {grid}"
    }
  }
}

fn trail_records(trail: Trail, common: Str, height: F64) -> Text {
  flags = Int(trail.is_closed) + if trail.form is :spatial { 8 } else { 0 }
  if trail.form is :light {
    corners = trail.corners.map(corner => "10={corner.at.0} 20={corner.at.1} 42={corner.bulge}")
    return "LWPOLYLINE {common} 90={corners.size} 70={flags} 38={height} {corners.join(" ")}"
  }

  vertices = trail.corners.map(corner => "VERTEX {point(10, corner.at)} 42={corner.bulge}")
  "POLYLINE {common} 70={flags} 10=0 20=0 30={height} {vertices.join(" ")} SEQEND"
}

// Each block is defined after those that place it.
pub fn dxf_for(sketch: Sketch) -> Text {
  records = sketch.groups.map(group => group.items.map(item => records_for(item)).join(" "))
  var blocks: List<Text> = ["BLOCK 2=Survey 70=4 ENDBLK"]
  for at, group in reverse sketch.groups[..records.size - 1] {
    blocks.push("BLOCK 2=b{at} 70={group.flags} {point(10, group.base)} {records[at]} ENDBLK")
  }

  for at, items in sketch.sheets {
    blocks.push(samples.block("*Paper_Space{at}", items.map(item => records_for(item))))
  }

  layers = sketch.layers.map(((name, color)) => "LAYER 2={name} 62={color}")
  in_unit(sketch.unit, records.last_items(1), blocks, layers)
}
