// A drawing whose placements have been linked to their blocks, with no circles among them.

import graph { Graph }
import vectors { Vec3 }
import /flat/style { Layer, Style }
import /geometry/transform { Vector }
import /problem { Problem }
import ./entities { Entity, Figure, Grid, Omitted }
import ./names
import ./sections { Definition, Ignored, read_contents }
import ./units { Unit }

// `block` is a position in the drawing's list of blocks.
pub data Placement { block: Size, grid: Grid, style: Style }

pub data Block {
  base: Vector,
  figures: List<Figure> = [],
  placements: List<Placement> = [],
  omitted: List<Omitted> = [],
}

// Each block comes after all that it places, and the last one is the model.
pub type Drawing {
  pub readonly unit: Unit,
  pub readonly layers: List<Layer>,
  pub readonly blocks: List<Block>,
  pub readonly ignored: Ignored,
}
  claim is_sound(@blocks, @layers.size)

// Says that every number refers to something, and that no block can contain itself.
fn is_sound(blocks: [Block], layer_count: Size) -> Bool {
  blocks.size > 0 and layer_count > 0 and every at in 0..blocks.size {
    blocks[at].figures.all(figure => figure.style.layer < layer_count)
      and blocks[at].placements.all(each => each.block < at and each.style.layer < layer_count)
  }
}

pub fn Drawing.parse(file: [u8]) -> Drawing {
  contents = read_contents(file)
  definitions = dependencies_first(contents.definitions)
  directory = Directory.new(definitions)
  var blocks = List<Block>()
  for definition in definitions {
    blocks.push(link(definition.base, definition.entities, directory))
  }

  blocks.push(link(Vec3.zero(), contents.model, directory))
  if not is_sound(blocks, contents.layers.size) { panic("linking leaves a drawing sound") }
  Drawing { unit: contents.unit, layers: contents.layers, blocks, ignored: contents.ignored }
}

type Target = local(Size) | external | ambiguous

// Finds blocks by name.
type Directory { targets: Map<Text, Target> }

// Two definitions with one name do no harm until that name is placed.
fn Directory.new(definitions: [Definition]) -> Directory {
  var targets = Map<Text, Target>()
  for at, definition in definitions {
    key = names.key(definition.name)
    target: Target = if definition.is_external { :external } else { :local(at) }
    targets[key] = if targets.has(key) { :ambiguous } else { target }
  }

  Directory { targets }
}

// Returns a block's position, or none if its shapes are in another file.
fn Directory.find(self, name: Str) -> Size? {
  match @targets.get(names.key(name)) else fail Problem.missing_block(name) {
    :local(at) => at
    :external => none
    :ambiguous => fail Problem.ambiguous_block(name)
  }
}

// Fails if any blocks are circular, even ones that the model never places.
fn dependencies_first(definitions: [Definition]) -> List<Definition> {
  directory = Directory.new(definitions)
  var placed = List<List<Int>>()
  for definition in definitions {
    var targets = List<Int>()
    for entity in definition.entities {
      if entity is :insert(insert) and directory.find(insert.block_name) is some(at) {
        targets.push(at)
      }
    }

    placed.push(targets)
  }

  order = Graph.of_lists(placed).reverse_toposort() catch cycle {
    members = cycle.nodes.map(at => definitions.get(at) else panic("each node is a block"))
    fail Problem.circular_blocks(members.map(member => member.name))
  }

  order.map(at => definitions[at])
}

fn link(base: Vector, entities: [Entity], directory: Directory) -> Block {
  var block = Block { base }
  for entity in entities {
    match entity {
      :figure(figure) => block.figures.push(figure)
      :omitted(omitted) => block.omitted.push(omitted)
      :insert(insert) => if directory.find(insert.block_name) is some(at) {
        block.placements.push(Placement { block: at, grid: insert.grid, style: insert.style })
      } else {
        block.omitted.push(Omitted { kind: "INSERT", reason: :external })
      }
    }
  }

  block
}
