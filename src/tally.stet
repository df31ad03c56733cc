// Totals a request's tasks, so that the work that's left without some parts is a subtraction, and
// doesn't take another pass over the tasks.
import ./amounts { Count, TooLarge }
import ./estimate { Task }
import ./rules

// `whole` is the total for each charge. The nodes are a tree, whose root is first. Each edge is a
// part, and a task is filed where the path of all its parts ends. So the work that goes with some
// parts is at just the nodes that can be reached by those parts alone.
pub type Tally { whole: List<Count>, nodes: List<Node>, pub readonly tasks: ProofOnly<List<Task>> }

type Node {
  children: Map<Size, Size> = Map(),  // by part
  units: Map<Size, Count> = Map(),    // by charge
}

pub fn Tally.of(tasks: [Task], charge_count: Size) -> Tally {
  require every task in tasks { task.charge < charge_count and not task.parts.is_empty() }

  claim succeeds
    == every charge in 0..charge_count { rules.needed_units(tasks, [], charge) <= Int.max_value() }

  claim if succeeds {
    result.tasks == tasks and result.charge_count() == charge_count
  }

  var whole = List<Count>.filled(charge_count, 0), nodes: List<Node> = [Node {}]
  for task in tasks {
    whole[task.charge] = whole[task.charge].checked_add(task.units) else fail TooLarge {}

    // Sorting gives one path to all the tasks that serve the same parts.
    end = follow(edit nodes, task.parts.sorted())
    nodes[end].units.get_or_insert(task.charge, 0) += task.units
  }

  Tally { whole, nodes, tasks: proof_only(tasks) }
}

pub fn Tally.charge_count(self) -> Size { @whole.size }

// Returns the node where this path from the root ends, and adds any nodes that it lacks.
fn follow(edit nodes: List<Node>, path: [Size]) -> Size {
  var at: Size = 0
  for part in path {
    at = nodes[at].children.get(part) else add_child(edit nodes, at, part)
  }

  at
}

fn add_child(edit nodes: List<Node>, parent: Size, part: Size) -> Size {
  child = nodes.size
  nodes.push(Node {})
  nodes[parent].children[part] = child
  child
}

// The total for each charge when these parts are omitted.
pub fn Tally.without(self, omitted: [Size]) -> List<Count> {
  claim result.size == @charge_count()
  claim every charge, units in result { units == rules.needed_units(@tasks, omitted, charge) }

  var left = copy @whole
  for at in reached_by(@nodes, Set.of(omitted)) {
    for charge, units in @nodes[at].units { left[charge] -= units }
  }

  left
}

// Lists the nodes whose paths have only these parts.
fn reached_by(nodes: [Node], parts: Set<Size>) -> List<Size> {
  var reached: List<Size> = [0], done = 0
  while done < reached.size {
    add_children(edit reached, nodes[reached[done]], parts)
    done += 1
  }

  reached
}

// This goes through whichever is smaller. Otherwise a part that's in every search, or a search that
// has every part, would take quadratic time.
fn add_children(edit reached: List<Size>, node: Node, parts: Set<Size>) {
  if node.children.size < parts.size {
    for part, child in node.children {
      if parts.has(part) { reached.push(child) }
    }
  } else {
    for part in parts {
      if node.children.get(part) is some(child) { reached.push(child) }
    }
  }
}
