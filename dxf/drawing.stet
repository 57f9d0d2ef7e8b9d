// A drawing whose placements have been linked to their blocks, with no circles among them.

import graph { Cycle, Graph }
import vectors { Vec3 }
import /flat/style { Layer, Style }
import /geometry/transform { Vector }
import /problem { Problem }
import ./entities { Entity, Figure, Grid, Omitted }
import ./names
import ./sections { Definition, Ignored, are_on, read_contents }
import ./units { Unit }

// `block` is a position in the drawing's list of blocks.
pub data Placement { block: Size, grid: Grid, style: Style }

pub data Block {
  base: Vector,
  figures: List<Figure> = [],
  placements: List<Placement> = [],
  omitted: List<Omitted> = [],
}

// Each block comes after all that it places, and the last one is the model.
pub type Drawing {
  pub readonly unit: Unit,
  pub readonly layers: List<Layer>,
  pub readonly blocks: List<Block>,
  pub readonly ignored: Ignored,
}
  claim is_sound(@blocks, @layers.size)

// Says that every number refers to something, and that no block can contain itself.
spec fn is_sound(blocks: [Block], layer_count: Int) -> Bool {
  blocks.size > 0
    and layer_count > 0
    and every at, block in blocks { block.is_sound(at, layer_count) }
}

spec fn Block.is_sound(self, at: Int, layer_count: Int) -> Bool {
  (every figure in @figures { figure.style.layer < layer_count })
    and every each in @placements { each.block < at and each.style.layer < layer_count }
}

pub fn Drawing.parse(file: [u8]) -> Drawing {
  contents = read_contents(file)
  definitions = dependencies_first(contents.definitions)
  directory = Directory.new(definitions)
  var blocks = List<Block>()
  for done, definition in definitions {
    invariant blocks.size == done
      and every at, block in blocks { block.is_sound(at, contents.layers.size) }

    blocks.push(link(definition.base, definition.entities, directory))
  }

  blocks.push(link(Vec3.zero(), contents.model, directory))
  Drawing { unit: contents.unit, layers: contents.layers, blocks, ignored: contents.ignored }
}

type Target = local(Size) | external | ambiguous

// Finds blocks by name.
type Directory { targets: Map<Text, Target> }

// Says that every name is listed, and that a name with a position has only the definition there.
spec fn lists(targets: Map<Text, Target>, definitions: [Definition]) -> Bool {
  (every at, definition in definitions {
    targets.get(names.key(definition.name)) is some(target)
      and if target is :local(found) { found == at and not definition.is_external }
  })
    and every key, target in targets {
      if target is :local(at) {
        at < definitions.size and names.key(definitions[at].name) == key
      }
        and if target is :external {
          any each in definitions { each.is_external and names.key(each.name) == key }
        }
    }
}

// Two definitions with one name do no harm until that name is placed.
fn Directory.new(definitions: [Definition]) -> Directory {
  claim lists(result.targets, definitions)
  claim never panics

  var targets = Map<Text, Target>()
  for at, definition in definitions {
    key = names.key(definition.name)
    target: Target = if definition.is_external { :external } else { :local(at) }
    targets[key] = if targets.has(key) { :ambiguous } else { target }
  }

  Directory { targets }
}

// Returns a block's position, or none if its shapes are in another file.
fn Directory.find(self, name: Str) -> Size? {
  match @targets.get(names.key(name)) else fail Problem.missing_block(name) {
    :local(at) => at
    :external => none
    :ambiguous => fail Problem.ambiguous_block(name)
  }
}

// Says that each block that a definition places is defined before it, or is in another file.
spec fn is_ordered(definitions: [Definition]) -> Bool {
  every at, definition in definitions {
    every entity in definition.entities {
      if entity is :insert(insert) {
        any found, each in definitions {
          names.key(each.name) == names.key(insert.block_name) and (found < at or each.is_external)
        }
      }
    }
  }
}

// Fails if any blocks are circular, even ones that the model never places.
fn dependencies_first(definitions: [Definition]) -> List<Definition> {
  claim if succeeds { is_ordered(result) }
  claim if succeeds {
    every each in result {
      any given in definitions { identical(each, given) }
    }
  }

  // No block is dropped, so a circular one can't get through that way.
  claim if succeeds {
    every given in definitions {
      any each in result { identical(each, given) }
    }
  }

  directory = Directory.new(definitions)
  var placed = List<List<Int>>()
  for definition in definitions {
    invariant every targets in placed {
      every at in targets { 0 <= at < definitions.size }
    }

    placed.push(directory.blocks_placed_by(definition.entities))
  }

  order = successors_first(placed) catch cycle {
    fail Problem.circular_blocks(names_in(cycle, definitions))
  }

  sorted = order.map(at => definitions[at])

  // Sorting keeps every external block, and each definition still has its own list in `placed`.
  prove every key, target in directory.targets {
    if target is :external {
      any each in sorted { each.is_external and names.key(each.name) == key }
    }
  }

  prove every at, definition in sorted { directory.finds(definition.entities, placed[order[at]]) }

  sorted
}

// Says that each block that these entities place is among `found`, or is in another file.
spec fn Directory.finds(self, entities: [Entity], found: [Int]) -> Bool {
  every entity in entities {
    if entity is :insert(insert) {
      @targets.get(names.key(insert.block_name)) is some(target)
        and (target is :external or (target is :local(at) and found.has(at)))
    }
  }
}

fn Directory.blocks_placed_by(self, entities: [Entity]) -> List<Int> {
  claim never panics
  claim if succeeds { @finds(entities, result) }
  claim if succeeds {
    every at in result {
      any _, target in @targets { target is :local(found) and found == at }
    }
  }

  var targets = List<Int>()
  for entity in entities {
    if entity is :insert(insert) and @find(insert.block_name) is some(at) { targets.push(at) }

    // An invisible placement loses nothing if its block is missing, so that isn't refused.
    if entity is :invisible_insert(name) and @targets.get(names.key(name)) is some(:local(at)) {
      targets.push(at)
    }
  }

  targets
}

// Puts each node after all of its successors. This builds the graph by hand, since the claims of
// Graph.of_lists don't say which edges it has.
fn successors_first(successors: [List<Int>]) -> List<u32> {
  proved require every targets in successors {
    every next in targets { 0 <= next < successors.size }
  }

  claim if succeeds {
    every node in 0..successors.size {
      any each in result { each == node }
    }
  }

  claim if succeeds {
    every at, node in result {
      node < successors.size and every next in successors[node] {
        any earlier in 0..at { result[earlier] == next }
      }
    }
  }

  var graph = Graph.new()
  for done, targets in successors {
    invariant every at in 0..done {
      every next in successors[at] { graph.successors(at).has(u32.wrap(next)) }
    }

    graph.add_all(targets)
    graph.end_node()
  }

  graph.reverse_toposort()
}

fn names_in(cycle: Cycle, definitions: [Definition]) -> List<Text> {
  members = cycle.nodes.map(at => definitions.get(at) else panic("each node is a block"))
  members.map(member => member.name)
}

// Says that a block has this entity as it was read. A placement is only left out if it's invisible
// or its block is in another file.
spec fn Block.holds(self, entity: Entity, directory: Directory) -> Bool {
  match entity {
    :figure(figure) => any each in @figures { identical(each, figure) }
    :omitted(omitted) => @omitted.has(omitted)
    :invisible_insert(_) => @omitted.has(Omitted { kind: "INSERT", reason: :invisible })
    :insert(insert) => match directory.targets.get(names.key(insert.block_name)) {
      some(:local(block)) => any each in @placements {
        identical(each, Placement { block, grid: insert.grid, style: insert.style })
      }
      some(:external) => @omitted.has(Omitted { kind: "INSERT", reason: :external })
      else => false
    }
  }
}

fn link(base: Vector, entities: [Entity], directory: Directory) -> Block {
  claim never panics

  // **Nothing goes missing.**
  claim if succeeds {
    result.figures.size + result.placements.size + result.omitted.size == entities.size
  }

  claim if succeeds {
    identical(result.base, base) and every entity in entities { result.holds(entity, directory) }
  }

  claim if succeeds {
    every figure in result.figures {
      any entity in entities { entity is :figure(given) and given.style == figure.style }
    }
  }

  claim if succeeds {
    every placement in result.placements {
      any entity in entities {
        entity is :insert(insert)
          and insert.style == placement.style
          and directory.targets.get(names.key(insert.block_name)) == Target.local(placement.block)
      }
    }
  }

  var block = Block { base }
  for entity in entities {
    match entity {
      :figure(figure) => block.figures.push(figure)
      :omitted(omitted) => block.omitted.push(omitted)
      :invisible_insert(_) => block.omitted.push(Omitted { kind: "INSERT", reason: :invisible })
      :insert(insert) => if directory.find(insert.block_name) is some(at) {
        block.placements.push(Placement { block: at, grid: insert.grid, style: insert.style })
      } else {
        block.omitted.push(Omitted { kind: "INSERT", reason: :external })
      }
    }
  }

  block
}
