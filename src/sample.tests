import random

test "a sum is exact for a few items, and close for many, even if a few are much larger" {
  count = each(0, capacity - 1, capacity, 200_000)
  large = each(170, 50_000)
  var rng = random.new(1), sample = Sample(), exact = 0
  for i in 0..count {
    size = if i % 1000 == 0 { large } else { 170 }
    sample.add(u64(rng.below(1 << 62)), () => size)
    exact += size
  }

  expect sample.sizes.size < capacity
  expect (sample.sum() - exact).abs() <= if count < capacity { 0 } else { exact * 3 / 100 }
}
