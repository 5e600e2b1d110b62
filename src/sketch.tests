import siphash

// The sketch of the numbers from `from` up to `to`.
fn sketch_of(from: Int, to: Int) -> Sketch {
  var sketch = Sketch()
  for value in from..to { sketch.add(siphash.siphash13([7; 16], u64(value), [])) }

  sketch
}

fn is_near(estimate: Int, truth: Int) -> Bool { (estimate - truth).abs() * 10 <= truth }

test "a small count is exact, whatever the order and the repeats" (hashes: List<u64>) {
  var sketch = Sketch()
  for hash in hashes + hashes { sketch.add(hash) }

  expect sketch.estimate() == Set.of(hashes).size
}

expect sketch_of(0, capacity - 1).estimate() == capacity - 1

test "a large count is within a tenth" {
  count = each(capacity, 2000, 30_000, 1_000_000)
  expect is_near(sketch_of(0, count).estimate(), count)
}

test "values that were seen earlier aren't new" {
  expect sketch_of(0, 600).estimate_new(sketch_of(0, 597)) == 3
  expect sketch_of(0, 600).estimate_new(Sketch()) == 600
  expect Sketch().estimate_new(sketch_of(0, 600)) == 0
  expect sketch_of(0, 20_000).estimate_new(sketch_of(0, 50_000)) == 0
  expect is_near(sketch_of(10_000, 50_000).estimate_new(sketch_of(0, 20_000)), 30_000)
}

test "a few values after a runaway count as new" {
  expect sketch_of(0, 5).estimate_new(sketch_of(5, 200_000)) == 5
}
