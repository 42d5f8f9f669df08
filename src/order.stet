// Decides in what order tables are created, and when each foreign key is added.
import graph

pub type Timing =
  | with_table  // Its target already exists.
  | to_itself   // It's declared with its table too, but a row may come before the one it refers to.
  | afterwards  // It's part of a cycle, so it's added once every table exists.

// Tables are named by their positions. Those that refer to each other, directly or through others,
// are in the same group.
pub type Plan { pub readonly order: List<Int>, groups: List<u32> }

pub fn Plan.timing(self, table: Int, target: Int) -> Timing {
  if table == target {
    :to_itself
  } else if @groups[table] == @groups[target] {
    :afterwards
  } else {
    :with_table
  }
}

// `targets[table]` lists the tables that `table` refers to.
pub fn plan(targets: [List<Int>]) -> Plan {
  // Each table is created once.
  claim is_permutation(result.order, range_list(0, targets.size))

  // A table is only created with keys to itself, or to tables that were created before it.
  claim every at, table in result.order {
    every target in targets[table] {
      if result.timing(table, target) is not :afterwards { result.order[..at + 1].has(target) }
    }
  }

  // If two tables refer to each other, both of their keys are added afterwards.
  claim every table, referred in targets {
    every target in referred {
      if target != table and targets[target].has(table) {
        result.timing(table, target) is :afterwards
      }
    }
  }

  groups = graph.Graph.of_lists(targets).strongly_connected_components().labels
  if not refers_backward(targets, groups) { panic("a group comes after those that it refers to") }

  var order = List.filled_by(targets.size, table => table)
  order.sort_by(table => groups[table])
  prove every table in 0..targets.size { order.has(table) }
  prove every at, table in order {
    every target in 0..targets.size {
      if groups[target] < groups[table] { order[..at + 1].has(target) }
    }
  }

  Plan { order, groups }
}

// The graph library documents this of its components, but doesn't prove it.
fn refers_backward(targets: [List<Int>], groups: [u32]) -> Bool {
  every table, referred in targets {
    referred.all(target => 0 <= target < groups.size and groups[target] <= groups[table])
  }
}
