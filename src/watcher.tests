fn Watcher.see(edit self, name: Str, from: Int, to: Int) {
  for value in from..to { @observe([Label { name, value: "{value}" }]) }
}

test "a label with new values outranks a steady one with more, even after a pause" {
  var watcher = Watcher([1; 16])
  watcher.see("host", 0, 600)
  for _ in 0..each(1, 3) { watcher.end_period() }

  watcher.see("host", 0, 600)
  watcher.see("order", 0, 401)
  expect watcher.estimates() == [
    Estimate { label: "order", values: 401, new_values: 401 },
    Estimate { label: "host", values: 600, new_values: 0 },
  ]
}

test "a tie goes to the label with more values, and then by name" {
  var watcher = Watcher([1; 16])
  for _ in 0..2 {
    watcher.end_period()
    watcher.see("b", 0, 2)
    watcher.see("c", 0, 3)
    watcher.see("a", 0, 2)
  }

  expect watcher.estimates().map(estimate => estimate.label) == ["c", "a", "b"]
}
