test "a table comes after those that it refers to, and otherwise keeps its place" {
  planned = plan([[2], [], [], [0, 3]])
  expect planned.order == [2, 0, 1, 3]
  expect planned.timing(0, 2) == :with_table and planned.timing(3, 3) == :to_itself
}

type TableId = Int where 0 <= it < 6

fn reaches(targets: [List<Int>], from: Int, to: Int) -> Bool {
  var reached = Set.of([from])
  for _ in targets {
    for table in reached.keys() { reached.extend(targets[table]) }
  }

  reached.has(to)
}

test "just the keys on a cycle wait" (keys: List<(TableId, TableId)>) {
  var targets = List.filled(6, List<Int>())
  for (table, target) in keys { targets[table].push(target) }
  planned = plan(targets)
  for (table, target) in keys {
    is_on_cycle = table != target and reaches(targets, target, table)
    expect (planned.timing(table, target) is :afterwards) == is_on_cycle
  }
}
