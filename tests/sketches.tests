// Makes up drawings at random, as plain data and as DXF text.

import random { Rng }
import /dxf/samples

pub type Spot = (F64, F64)

// `is_flipped` turns an item's plane over, which is the other way that a file can mirror it.
pub data Item { layer: Text, color: Int, at: Spot, is_flipped: Bool, what: What }

pub type What = line(Spot) | circle(F64) | arc(Sweep) | bow(Bow) | hatch | place(Place)
pub data Sweep { radius: F64, start: F64, degrees: F64 }
pub data Bow { end: Spot, bulge: F64 }
pub data Place { block: Size, degrees: F64, scale: Spot, columns: Size, rows: Size }

// Each group places only those before it, and the last is the model.
pub data Group { base: Spot, items: List<Item> }

pub const by_block = 0
pub const by_layer = 256
pub const layer_colors: List<(Text, Int)> = [("0", 6), ("Trees", 3), ("Roads", 8)]
pub const spacing: Spot = (7.0, 11.0)

fn pick<T: Copy + Owned>(edit rng: Rng, choices: [T]) -> T { choices[rng.below(choices.size)] }
fn random_spot(edit rng: Rng) -> Spot { (rng.float() * 20.0 - 10.0, rng.float() * 20.0 - 10.0) }
fn random_angle(edit rng: Rng) -> F64 { F64(rng.below(96) * 15 - 720) }

fn random_place(edit rng: Rng, block_count: Size) -> Place {
  size = pick(edit rng, [1.0, 1.0, 0.5, 3.0])
  Place {
    block: rng.below(block_count),
    degrees: random_angle(edit rng),
    scale: (pick(edit rng, [size, -size]), pick(edit rng, [size, -size])),
    columns: pick(edit rng, [1, 1, 2]),
    rows: pick(edit rng, [1, 1, 3]),
  }
}

fn random_item(edit rng: Rng, block_count: Size) -> Item {
  what: What = match rng.below(if block_count == 0 { 5 } else { 10 }) {
    0 => :line(random_spot(edit rng))
    1 => :circle(1.0 + rng.float())
    2 => :arc(Sweep {
      radius: 2.0,
      start: random_angle(edit rng),
      degrees: F64(1 + rng.below(359)),
    })
    3 => :bow(Bow { end: random_spot(edit rng), bulge: pick(edit rng, [0.0, 0.4, -1.0, 2.5]) })
    4 => :hatch
    else => :place(random_place(edit rng, block_count))
  }

  Item {
    layer: pick<Text>(edit rng, ["0", "0", "Trees", "Roads", "Undefined"]),
    color: pick(edit rng, [by_block, by_layer, 1 + rng.below(255)]),
    at: random_spot(edit rng),
    is_flipped: what is not :line(_) and rng.below(4) == 0,
    what,
  }
}

pub fn random_groups(edit rng: Rng) -> List<Group> {
  var groups = List<Group>()
  for block_count in 0..4 {
    var items = List<Item>()
    for _ in 0..=rng.below(4) { items.push(random_item(edit rng, block_count)) }
    groups.push(Group { base: random_spot(edit rng), items })
  }

  groups
}

fn record_for(item: Item) -> Text {
  normal = if item.is_flipped { -1 } else { 1 }
  common = "8={item.layer} 62={item.color} 230={normal} 10={item.at.0} 20={item.at.1}"
  match item.what {
    :line(end) => "LINE {common} 11={end.0} 21={end.1}"
    :circle(radius) => "CIRCLE {common} 40={radius}"
    :arc(arc) => "ARC {common} 40={arc.radius} 50={arc.start} 51={arc.start + arc.degrees}"
    :bow(bow) => "LWPOLYLINE {common} 42={bow.bulge} 10={bow.end.0} 20={bow.end.1}"
    :hatch => "HATCH {common}"
    :place(place) => {
      grid = "70={place.columns} 71={place.rows} 44={spacing.0} 45={spacing.1}"
      "INSERT {common} 2=B{place.block} 50={place.degrees} 41={place.scale.0} 42={place.scale.1} {grid}"
    }
  }
}

// Each block is defined after those that place it.
pub fn dxf_for(groups: [Group]) -> Text {
  var blocks = List<Text>()
  for at, group in reverse groups[..groups.size - 1] {
    records = group.items.map(item => record_for(item)).join(" ")
    blocks.push("BLOCK 2=B{at} 10={group.base.0} 20={group.base.1} {records} ENDBLK")
  }

  layers = layer_colors.map(((name, color)) => "LAYER 2={name} 62={color}")
  samples.drawing(layers, blocks, groups[groups.size - 1].items.map(item => record_for(item)))
}
