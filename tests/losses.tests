// Damages drawings in ways that leave every code and value in step. Such a file may be refused, but
// if it isn't, its plan has to be the one that the whole drawing makes.

import random { Rng }
import /planflat { Options, flatten }
import ./sketches { dxf_for, pick, random_sketch }

// Each is a code and its value, with their line breaks.
type Groups = List<Text>

fn random_groups(edit rng: Rng) -> Groups {
  dxf_for(random_sketch(edit rng)).lines().chunks(2).map(pair => "{pair[0]}\n{pair[1]}\n")
}

fn plan_of(groups: [Text]) -> Text { flatten([groups.join("").bytes], Options {}).dxf }

fn loses_nothing(damaged: [Text], whole_plan: Str) -> Bool {
  plan = plan_of(damaged) catch _ { return true }
  plan == whole_plan
}

test "nothing is lost when a section is misspelled, or runs on from the one before" (seed: u32) {
  var rng = random.new(seed)
  groups = random_groups(edit rng)
  plan = plan_of(groups)
  for at, group in groups {
    if group != "0\nSECTION\n" { continue }

    name = groups[at + 1]
    cut = 2 + rng.below(name.size - 3)
    for misspelled in [name.lower_ascii(), name[..cut] + name[cut + 1..]] {
      expect loses_nothing(groups[..=at] + [misspelled] + groups[at + 2..], plan)
    }

    if at > 0 {
      expect loses_nothing(groups[..at - 1] + groups[at + 2..], plan)
    }
  }
}

test "nothing is lost with a record's kind, or with a polyline's vertex" (seed: u32) {
  var rng = random.new(seed), kind = ""
  groups = random_groups(edit rng)
  plan = plan_of(groups)
  for at in (try groups.find("2\nBLOCKS\n"))..groups.size {
    if groups[at].strip_prefix("0\n") is some(next_kind) {
      // An unsupported shape may have any groups, so there's no telling what has run on from one.
      if kind is not "HATCH" | "SPLINE" {
        expect loses_nothing(groups[..at] + groups[at + 1..], plan)
      }

      kind = next_kind.trim()
    } else if kind == "LWPOLYLINE" and groups[at].starts_with("10\n") {
      for lost in 1..=3 {
        expect loses_nothing(groups[..at] + groups[at + lost..], plan)
      }
    }
  }
}

// An application's list, whose groups would change the plan if they were read.
fn random_list(edit rng: Rng) -> Text {
  var list = "102\n\{MINE\n"
  for _ in 0..rng.below(4) {
    list += if rng.below(4) == 0 {
      random_list(edit rng)
    } else {
      "{pick(edit rng, [2, 8, 10, 42, 60, 62, 70, 102])}\n1\n"
    }
  }

  list + "102\n}\n"
}

test "lists change nothing wherever they are, and one that's left open loses nothing" (seed: u32) {
  var rng = random.new(seed), groups = random_groups(edit rng)
  plan = plan_of(groups)
  for _ in 0..50 {
    groups.insert(1 + rng.below(groups.size - 1), random_list(edit rng))
  }

  expect plan_of(groups) == plan

  for _ in 0..20 {
    at = 1 + rng.below(groups.size - 1)
    expect loses_nothing(groups[..at] + ["102\n\{OPEN\n"] + groups[at..], plan)
  }
}
