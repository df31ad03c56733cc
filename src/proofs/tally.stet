// Why a tally gives the right totals. Nothing here runs.
part of tally

// Each node comes after its parent, and its path is its parent's and one more part.
spec fn is_tree(nodes: [Node]) -> Bool {
  nodes.size > 0
    and nodes[0].path == []
    and (every at, node in nodes {
      every part, child in node.children {
        at < child < nodes.size and nodes[child].parent == at and nodes[child].part == part
      }
    })
    and every at in 1..nodes.size {
      node = nodes[at]
      node.parent < at
        and nodes[node.parent].children.get(node.part) == at
        and node.path == nodes[node.parent].path + [node.part]
    }
}

spec fn goes_with(node: Node, omitted: [Int]) -> Bool {
  every part in node.path { omitted.has(part) }
}

// How much of a charge's work is filed at the nodes that go with these parts.
spec fn gone_units(nodes: [Node], omitted: [Int], charge: Size) -> Int {
  nodes.sum(node => if goes_with(node, omitted) { node.units.get(charge) else 0 } else { 0 })
}

spec fn is_tally_of(whole: [Count], nodes: [Node], tasks: [Task]) -> Bool {
  (every node in nodes {
    every charge, units in node.units { charge < whole.size and units <= whole[charge] }
  })
    and (every charge, units in whole { units == rules.needed_units(tasks, [], charge) })
    and every omitted: List<Int> {
      every charge, units in whole {
        units - gone_units(nodes, omitted, charge) == rules.needed_units(tasks, omitted, charge)
      }
    }
}

// Any nodes that were added have no work yet.
spec fn files_the_same(before: [Node], after: [Node]) -> Bool {
  before.size <= after.size
    and (every at, node in after {
      if at < before.size { identical(node.units, before[at].units) } else { node.units.is_empty() }
    })
    and every omitted: List<Int> {
      every charge: Size {
        gone_units(after, omitted, charge) == gone_units(before, omitted, charge)
      }
    }
}

spec fn lists_those_that_go(reached: [Size], nodes: [Node], omitted: [Int]) -> Bool {
  reached.all_distinct(at => at)
    and (every at in reached { at < nodes.size })
    and every at, node in nodes { reached.has(at) == goes_with(node, omitted) }
}

spec fn units_at(nodes: [Node], positions: [Size], charge: Size) -> Int {
  positions.sum(at => nodes.get(at)?.units.get(charge) else 0)
}

proof fn reached_just_if_it_goes(nodes: [Node], reached: [Size], omitted: [Int], at: Size) {
  require is_tree(nodes), at < nodes.size, reached.has(0)
  require every n in 1..nodes.size {
    reached.has(n) == (reached.has(nodes[n].parent) and omitted.has(nodes[n].part))
  }

  claim reached.has(at) == goes_with(nodes[at], omitted)
  decreases at

  if at > 0 {
    reached_just_if_it_goes(nodes, reached, omitted, nodes[at].parent)
  }
}

proof fn sum_of_reached(nodes: [Node], reached: [Size], omitted: [Int], charge: Size) {
  require lists_those_that_go(reached, nodes, omitted)

  claim units_at(nodes, reached, charge) == gone_units(nodes, omitted, charge)

  sum_by_position(nodes, reached, charge)
}

// Adding up some nodes, in any order, is the same as adding up all with the others left out.
proof fn sum_by_position(nodes: [Node], positions: [Size], charge: Size) {
  require positions.all_distinct(at => at), every at in positions { at < nodes.size }

  claim units_at(nodes, positions, charge)
    == range_list(0, nodes.size)
      .sum(at => if positions.has(at) { nodes.get(at)?.units.get(charge) else 0 } else { 0 })

  if positions.last() is some(last) {
    spec rest = positions[..positions.size - 1]
    sum_by_position(nodes, rest, charge)
    sum_differs_at(
      range_list(0, nodes.size),
      last,
      at => if positions.has(at) { nodes.get(at)?.units.get(charge) else 0 } else { 0 },
      at => if rest.has(at) { nodes.get(at)?.units.get(charge) else 0 } else { 0 },
    )
  }
}
