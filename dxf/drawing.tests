import ./samples { block, drawing, insert, line }

fn with_blocks(blocks: [Text], model: [Text]) -> Drawing {
  Drawing.parse(drawing([], blocks, model))
}

test "a block may be placed before it's defined, and by a name in another case" {
  blocks: List<Text> = [
    block("Park", [insert("OAK"), insert("oak")]),
    block("Oak", [line(), "TEXT"]),
  ]
  [oak, park, model] = with_blocks(blocks, [insert("Park")]).blocks else panic("there are three")
  expect oak.figures.size == 1 and oak.omitted.size == 1
  expect park.placements.map(placement => Int(placement.block)) == [0, 0]
  expect model.placements.map(placement => Int(placement.block)) == [1]
}

test "a block that contains itself is refused" {
  expect with_blocks([block("A", [insert("a")])], [insert("A")]) fails :circular_blocks(["A"])
}

test "a block that contains itself invisibly is refused too" {
  expect with_blocks([block("A", [insert("A", "60=1")])], [insert("A")]) fails :circular_blocks([
    "A",
  ])
}

test "circular blocks are refused by name, whether or not they're placed" {
  blocks: List<Text> = [
    block("Outer", [insert("A")]),
    block("A", [insert("B")]),
    block("B", [insert("C")]),
    block("C", [line(), insert("A")]),
  ]

  expect with_blocks(blocks, [each(insert("Outer"), line())]) fails :circular_blocks([
    "A", "B", "C",
  ])
}

test "reaching a block by two routes isn't circular" {
  blocks: List<Text> = [
    block("A", [insert("B"), insert("C")]),
    block("B", [insert("C")]),
    block("C", []),
  ]
  expect with_blocks(blocks, [insert("A")]) succeeds
}

test "a placement has to name exactly one block" {
  twins: List<Text> = [block("Oak", []), block("OAK", [line()])]
  expect with_blocks(twins, [line()]) succeeds
  expect with_blocks(twins, [insert("Oak")]) fails :ambiguous_block("Oak")
  expect with_blocks(twins, [insert("Elm")]) fails :missing_block("Elm")
}

test "an invisible placement is left out, and needn't name a block" {
  unseen = insert("Elm", "60=1")
  for each in with_blocks([block("Oak", [unseen])], [unseen]).blocks {
    expect each.omitted == [Omitted { kind: "INSERT", reason: :invisible }]
  }
}

test "the placement of another file is left out" {
  model = with_blocks(["BLOCK 2=Map 70={each(4, 8, 12, 36)} ENDBLK"], [insert("Map")]).blocks[1]
  expect model.placements.is_empty()
  expect model.omitted == [Omitted { kind: "INSERT", reason: :external }]
}

test "a block is placed even if it's anonymous, has attributes or came from another file" {
  flags = each(1, 2, 3, 16, 32, 64)
  model = with_blocks(["BLOCK 2=*U1 70={flags} ENDBLK"], [insert("*U1")]).blocks[1]
  expect model.placements.size == 1 and model.omitted.is_empty()
}

test "of all the ways that three blocks can place each other, just the circular ones are refused" {
  // Each link has a bit here, and in `links`.
  invisible = each(0, 0b111_111_111, 0b101_010_101, 0b010_101_010)
  var accepted = 0
  for links in 0..512 {
    var blocks = List<Text>()
    for outer in 0..3 {
      inner = [0, 1, 2].filter(at => ((links >> (outer * 3 + at)) & 1) == 1)
      placements = inner.map(at => insert("B{at}", "60={(invisible >> (outer * 3 + at)) & 1}"))
      blocks.push(block("B{outer}", placements))
    }

    _ = with_blocks(blocks, [insert("B0")]) catch :circular_blocks(names) {
      // The blocks that it names really do place each other.
      circle = names.map(name => Int(name[1] - '0'))
      expect not circle.is_empty()
      for at, outer in circle {
        expect ((links >> (outer * 3 + circle[(at + 1) % circle.size])) & 1) == 1
      }

      continue
    }

    accepted += 1
  }

  // That's how many directed graphs on three labeled nodes have no cycle.
  expect accepted == 25
}
