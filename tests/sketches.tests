// Makes up drawings at random, as plain data and as DXF text.

import random { Rng }
import /dxf/samples

pub type Spot = (F64, F64, F64)

// `normal` says which way the item's plane faces. It needn't be one unit long.
pub data Item { layer: Text, color: Int, at: Spot, normal: Spot, what: What }

pub type What = line(Spot) | circle(F64) | arc(Sweep) | trail(Trail) | hatch | place(Place)
pub data Sweep { radius: F64, start: F64, degrees: F64 }

// A polyline. Unless it's spatial, its corners are all at its item's height.
pub data Trail { form: Form, corners: List<Corner>, is_closed: Bool }
pub type Form = light | heavy | spatial
pub data Corner { at: Spot, bulge: F64 }

pub data Place { block: Size, degrees: F64, scale: Spot, columns: Size, rows: Size }

// Each group places only those before it, and the last is the model.
pub data Group { base: Spot, items: List<Item> }

pub const by_block = 0
pub const by_layer = 256
pub const layer_colors: List<(Text, Int)> = [("0", 6), ("Trees", 3), ("Roads", 8)]
pub const spacing = (7.0, 11.0)

fn pick<T: Copy + Owned>(edit rng: Rng, choices: [T]) -> T { choices[rng.below(choices.size)] }
fn random_length(edit rng: Rng) -> F64 { rng.float() * 20.0 - 10.0 }
fn random_angle(edit rng: Rng) -> F64 { F64(rng.below(96) * 15 - 720) }

fn random_spot(edit rng: Rng) -> Spot {
  (random_length(edit rng), random_length(edit rng), random_length(edit rng))
}

// Most planes are level, or few curves would stay round. Some lean by about 1/64, which is where
// the format changes how it chooses their axes.
fn random_normal(edit rng: Rng) -> Spot {
  leans = [0.0, 0.01, -0.015, 0.016, -0.02]
  match rng.below(16) {
    0 => random_spot(edit rng)
    1 => pick(edit rng, [(1.0, 0.0, 0.0), (0.0, -2.0, 0.0)])
    2 | 3 => (pick(edit rng, leans), pick(edit rng, leans), pick(edit rng, [1.0, -1.0]))
    4..=6 => (0.0, 0.0, -1.0)
    else => (0.0, 0.0, 1.0)
  }
}

fn random_place(edit rng: Rng, block_count: Size) -> Place {
  sizes = [1.0, 1.0, 0.5, 2.0, 3.0]
  x = pick(edit rng, sizes)
  y = if rng.below(5) == 0 { pick(edit rng, sizes) } else { x }
  z = pick(edit rng, sizes)
  Place {
    block: rng.below(block_count),
    degrees: random_angle(edit rng),
    scale: (pick(edit rng, [x, -x]), pick(edit rng, [y, -y]), pick(edit rng, [z, -z])),
    columns: pick(edit rng, [1, 1, 2]),
    rows: pick(edit rng, [1, 1, 3]),
  }
}

fn random_trail(edit rng: Rng) -> Trail {
  form = pick(edit rng, Form.all)
  var corners = List<Corner>()
  for _ in 0..2 + rng.below(4) {
    is_bent = form is not :spatial and rng.below(3) == 0
    bulge = if is_bent { pick(edit rng, [0.4, -1.0, 2.5]) } else { 0.0 }
    corners.push(Corner { at: random_spot(edit rng), bulge })
  }

  Trail { form, corners, is_closed: rng.below(2) == 0 }
}

fn random_item(edit rng: Rng, block_count: Size) -> Item {
  what: What = match rng.below(if block_count == 0 { 6 } else { 12 }) {
    0 => :line(random_spot(edit rng))
    1 => :circle(1.0 + rng.float())
    2 => :arc(Sweep {
      radius: 2.0,
      start: random_angle(edit rng),
      degrees: F64(1 + rng.below(359)),
    })
    3 | 4 => :trail(random_trail(edit rng))
    5 => :hatch
    else => :place(random_place(edit rng, block_count))
  }

  Item {
    layer: pick<Text>(edit rng, ["0", "0", "Trees", "Roads", "Undefined"]),
    color: pick(edit rng, [by_block, by_layer, 1 + rng.below(255)]),
    at: random_spot(edit rng),
    normal: random_normal(edit rng),
    what,
  }
}

pub fn random_groups(edit rng: Rng) -> List<Group> {
  var groups = List<Group>()
  for block_count in 0..4 {
    var items = List<Item>()
    for _ in 0..=rng.below(4) { items.push(random_item(edit rng, block_count)) }
    groups.push(Group { base: random_spot(edit rng), items })
  }

  groups
}

// ---- As DXF

fn point(code: Int, spot: Spot) -> Text {
  "{code}={spot.0} {code + 10}={spot.1} {code + 20}={spot.2}"
}

fn records_for(item: Item) -> Text {
  common = "8={item.layer} 62={item.color} {point(210, item.normal)}"
  at = point(10, item.at)
  match item.what {
    :line(end) => "LINE {common} {at} {point(11, end)}"
    :circle(radius) => "CIRCLE {common} {at} 40={radius}"
    :arc(arc) => "ARC {common} {at} 40={arc.radius} 50={arc.start} 51={arc.start + arc.degrees}"
    :trail(trail) => trail_records(trail, common, item.at.2)
    :hatch => "HATCH {common} {at}"
    :place(place) => {
      scale = "41={place.scale.0} 42={place.scale.1} 43={place.scale.2}"
      grid = "70={place.columns} 71={place.rows} 44={spacing.0} 45={spacing.1}"
      "INSERT {common} {at} 2=B{place.block} 50={place.degrees} {scale} {grid}"
    }
  }
}

fn trail_records(trail: Trail, common: Str, height: F64) -> Text {
  flags = Int(trail.is_closed) + if trail.form is :spatial { 8 } else { 0 }
  if trail.form is :light {
    corners = trail.corners.map(corner => "10={corner.at.0} 20={corner.at.1} 42={corner.bulge}")
    return "LWPOLYLINE {common} 70={flags} 38={height} {corners.join(" ")}"
  }

  vertices = trail.corners.map(corner => "VERTEX {point(10, corner.at)} 42={corner.bulge}")
  "POLYLINE {common} 70={flags} 30={height} {vertices.join(" ")} SEQEND"
}

// Each block is defined after those that place it.
pub fn dxf_for(groups: [Group]) -> Text {
  var blocks = List<Text>()
  for at, group in reverse groups[..groups.size - 1] {
    records = group.items.map(item => records_for(item)).join(" ")
    blocks.push("BLOCK 2=B{at} {point(10, group.base)} {records} ENDBLK")
  }

  layers = layer_colors.map(((name, color)) => "LAYER 2={name} 62={color}")
  samples.drawing(layers, blocks, groups[groups.size - 1].items.map(item => records_for(item)))
}
