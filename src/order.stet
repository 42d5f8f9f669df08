// Decides in what order tables are created, when each foreign key is added, and when it's checked.
//
// Two kinds of loop matter:
// - A cycle is of tables that refer to each other, directly or through others. No order of creating
//   them suits all of their keys, and nor does any order of inserting their rows.
// - A circle is of families that do, where a family is all the tables of its subtypes and its
//   lists. Deleting an object deletes its rows in all of those, so no order of deleting suits every
//   key.
//
// Every cycle is within one family or one circle, but a circle needn't have a cycle. If a team has
// a list of players and a player has a team, `team_members` refers to `player` and that to `team`,
// which refers to nothing.
import graph
import ./schema { ForeignKey, Table }

// When a foreign key is added.
pub type Timing =
  | with_table  // Its target already exists.
  | to_itself   // Its target is its own table, so it's declared with that too.
  | afterwards  // It's part of a cycle, so it's added once every table exists.

// Tables are named by their positions. Those on one cycle are in the same group.
pub type Plan { pub readonly order: List<Int>, groups: List<u32> }

pub fn Plan.timing(self, table: Int, target: Int) -> Timing {
  if table == target {
    :to_itself
  } else if @groups[table] == @groups[target] {
    :afterwards
  } else {
    :with_table
  }
}

pub fn creation_plan(tables: [Table]) -> Plan { plan(targets_of(tables)) }

fn targets_of(tables: [Table]) -> List<List<Int>> {
  tables.map(table => table.foreign_keys.map(key => Int(key.target)))
}

// `targets[table]` lists the tables that `table` refers to.
pub fn plan(targets: [List<Int>]) -> Plan {
  // Each table is created once.
  claim is_permutation(result.order, range_list(0, targets.size))

  // A table is only created with keys to itself, or to tables that were created before it.
  claim every at, table in result.order {
    every target in targets[table] {
      if result.timing(table, target) is not :afterwards { result.order[..at + 1].has(target) }
    }
  }

  // If two tables refer to each other, both of their keys are added afterwards.
  claim every table, referred in targets {
    every target in referred {
      if target != table and targets[target].has(table) {
        result.timing(table, target) is :afterwards
      }
    }
  }

  groups = graph.Graph.of_lists(targets).strongly_connected_components().labels
  if not refers_backward(targets, groups) { panic("a group comes after those that it refers to") }

  var order = List.filled_by(targets.size, table => table)
  order.sort_by(table => groups[table])
  prove every table in 0..targets.size { order.has(table) }
  prove every at, table in order {
    every target in 0..targets.size {
      if groups[target] < groups[table] { order[..at + 1].has(target) }
    }
  }

  Plan { order, groups }
}

// The graph library documents this of its components, but doesn't prove it.
fn refers_backward(targets: [List<Int>], groups: [u32]) -> Bool {
  every table, referred in targets {
    referred.all(target => 0 <= target < groups.size and groups[target] <= groups[table])
  }
}

// The plan, and a number for each table. Two have the same one if they're of one family, or of
// families on one circle.
pub type Schedule { pub readonly plan: Plan, circles: List<u32> }

pub fn schedule(tables: [Table]) -> Schedule {
  // A part leads to its top by its keys already. This lets the top lead back.
  var links = targets_of(tables)
  for table in 0..tables.size { links[top_of(tables, table)].push(table) }

  circles = graph.Graph.of_lists(links).strongly_connected_components().labels
  Schedule { plan: creation_plan(tables), circles }
}

// Returns the table at the top of the family whose objects this one's rows are parts of.
fn top_of(tables: [Table], table: Int) -> Int {
  var top = table
  while tables[top].foreign_keys.first_where(key => key.is_owner) is some(owner) {
    top = owner.target
  }

  top
}

// Returns whether a table's key is checked when the transaction commits. Any other is checked at
// the end of each statement.
pub fn Schedule.is_deferred(self, table: Int, key: ForeignKey) -> Bool {
  // On a cycle, or in a table that refers to itself, a row may be inserted before its target.
  if @plan.timing(table, key.target) is not :with_table { return true }

  // In one family, or on a circle, a row's target may be deleted before the row. That's no matter
  // if the target is the row's owner, since the row then goes with it.
  not key.is_owner and @circles[table] == @circles[key.target]
}
