// Totals a request's tasks, so that the work that's left without some parts is a subtraction, and
// doesn't take another pass over the tasks.
import ./amounts { Count, TooLarge }
import ./estimate { Task }
import ./rules

part proofs/tally

// `whole` is the total for each charge. The nodes are a tree, whose root is first. Each edge is a
// part, and a task is filed where the path of all its parts ends. So the work that goes with some
// parts is at just the nodes that can be reached by those parts alone.
pub type Tally { whole: List<Count>, nodes: List<Node>, pub readonly tasks: ProofOnly<List<Task>> }
  claim is_tree(@nodes) and is_tally_of(@whole, @nodes, @tasks)

type Node {
  children: Map<Size, Size> = Map(),  // by part
  units: Map<Size, Count> = Map(),    // by charge
  path: ProofOnly<List<Size>> = proof_only([]),
  parent: ProofOnly<Size> = proof_only(0),
  part: ProofOnly<Size> = proof_only(0),  // on the edge from the parent
}

pub fn Tally.of(tasks: [Task], charge_count: Size) -> Tally {
  require every task in tasks { task.charge < charge_count and not task.parts.is_empty() }

  claim succeeds
    == every charge in 0..charge_count { rules.needed_units(tasks, [], charge) <= Int.max_value() }

  claim if succeeds {
    result.tasks == tasks and result.charge_count() == charge_count
  }

  var whole = List<Count>.filled(charge_count, 0), nodes: List<Node> = [Node {}]
  for at, task in tasks {
    invariant whole.size == charge_count and is_tree(nodes)
    invariant is_tally_of(whole, nodes, tasks[..at])

    prove rules.needed_units(tasks[..at], [], task.charge) + task.units
      == rules.needed_units(tasks[..at + 1], [], task.charge)
    prove rules.needed_units(tasks[..at + 1], [], task.charge)
      <= rules.needed_units(tasks, [], task.charge)
    whole[task.charge] = whole[task.charge].checked_add(task.units) else fail TooLarge {}

    // Sorting gives one path to all the tasks that serve the same parts.
    end = follow(edit nodes, task.parts.sorted())
    prove every omitted: List<Int> {
      goes_with(nodes[end], omitted) == not rules.is_needed(task, omitted)
    }

    spec before = nodes
    nodes[end].units.get_or_insert(task.charge, 0) += task.units
    prove every omitted: List<Int> {
      every charge in 0..charge_count {
        gone_units(nodes, omitted, charge)
          == gone_units(before, omitted, charge)
            + if charge == task.charge and not rules.is_needed(task, omitted) {
              task.units
            } else {
              0
            }
      }
    }
  }

  Tally { whole, nodes, tasks: proof_only(tasks) }
}

pub fn Tally.charge_count(self) -> Size { @whole.size }

// Returns the node where this path from the root ends, and adds any nodes that it lacks.
fn follow(edit nodes: List<Node>, path: [Size]) -> Size {
  proved require is_tree(nodes)

  claim is_tree(nodes) and files_the_same(old nodes, nodes)
  claim result < nodes.size and nodes[result].path == path

  var at: Size = 0
  for step, part in path {
    invariant is_tree(nodes) and files_the_same(old nodes, nodes)

    // The walk is at the node for the parts so far.
    invariant at < nodes.size and nodes[at].path == path[..step]

    at = nodes[at].children.get(part) else add_child(edit nodes, at, part)
  }

  at
}

fn add_child(edit nodes: List<Node>, parent: Size, part: Size) -> Size {
  proved require is_tree(nodes), parent < nodes.size, not nodes[parent].children.has(part)

  claim is_tree(nodes) and files_the_same(old nodes, nodes)
  claim result < nodes.size and nodes[result].path == (old nodes)[parent].path + [part]

  child = nodes.size
  nodes.push(Node {
    path: proof_only(nodes[parent].path + [part]),
    parent: proof_only(parent),
    part: proof_only(part),
  })

  nodes[parent].children[part] = child
  child
}

// The total for each charge when these parts are omitted.
pub fn Tally.without(self, omitted: [Size]) -> List<Count> {
  claim result.size == @charge_count()
  claim every charge, units in result { units == rules.needed_units(@tasks, omitted, charge) }

  var left = copy @whole
  reached = reached_by(@nodes, omitted)
  prove every charge in 0..@whole.size {
    units_at(@nodes, reached, charge) == gone_units(@nodes, omitted, charge)
  } by {
    sum_of_reached(@nodes, reached, omitted, charge)
  }

  for done, at in reached {
    invariant left.size == @whole.size and every charge, units in left {
      units == @whole[charge] - units_at(@nodes, reached[..done], charge)
    }

    prove every charge in 0..@whole.size {
      units_at(@nodes, reached[..done], charge) + (@nodes[at].units.get(charge) else 0)
        <= units_at(@nodes, reached, charge)
        <= @whole[charge]
    }

    subtract(edit left, @nodes[at].units)
  }

  left
}

fn subtract(edit totals: List<Count>, gone: Map<Size, Count>) {
  proved require every charge, units in gone { charge < totals.size and units <= totals[charge] }

  claim totals.size == old totals.size
  claim every charge, units in totals { units == (old totals)[charge] - (gone.get(charge) else 0) }

  for charge, units in gone {
    invariant totals.size == old totals.size and every at, left in totals {
      left == (old totals)[at] - if _rest.has(at) { 0 } else { gone.get(at) else 0 }
    }

    totals[charge] -= units
  }
}

// Lists the nodes whose paths have only these parts.
fn reached_by(nodes: [Node], omitted: [Size]) -> List<Size> {
  proved require is_tree(nodes)

  claim terminates
  claim lists_those_that_go(result, nodes, omitted)

  parts = Set.of(omitted)
  var reached: List<Size> = [0], done = 0
  while done < reached.size {
    invariant 0 <= done <= reached.size and reached.has(0) and reached.all_distinct(at => at)
    invariant every at in 1..nodes.size {
      reached.has(at) == (reached[..done].has(nodes[at].parent) and omitted.has(nodes[at].part))
    }

    decreases nodes.size - done

    proof pigeonhole_in_range(reached, at => at, 0, nodes.size)
    add_children(edit reached, nodes[reached[done]], parts)
    done += 1
  }

  prove every at, node in nodes { reached.has(at) == goes_with(node, omitted) } by {
    reached_just_if_it_goes(nodes, reached, omitted, at)
  }

  reached
}

// This goes through whichever is smaller. Otherwise a part that's in every search, or a search that
// has every part, would take quadratic time.
fn add_children(edit reached: List<Size>, node: Node, parts: Set<Size>) {
  proved require every _, child in node.children { not reached.has(child) }
  proved require every part, child in node.children {
    every other_part, other in node.children { other != child or other_part == part }
  }

  claim (old reached).is_prefix_of(reached)
  claim if (old reached).all_distinct(at => at) { reached.all_distinct(at => at) }
  claim every at in reached {
    (old reached).has(at) or any part, child in node.children { child == at and parts.has(part) }
  }

  claim every part, child in node.children { reached.has(child) == parts.has(part) }

  if node.children.size < parts.size {
    for part, child in node.children {
      if parts.has(part) { reached.push(child) }
    }
  } else {
    for part in parts {
      invariant if (old reached).all_distinct(at => at) { reached.all_distinct(at => at) }
      invariant every edge, child in node.children {
        reached.has(child) == (parts.has(edge) and not _rest.has(edge))
      }

      if node.children.get(part) is some(child) { reached.push(child) }
    }
  }
}
