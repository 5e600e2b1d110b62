// Estimates how many distinct values there are, in bounded memory, by keeping only the smallest of
// their hashes (a "k minimum values" sketch). The more values there are, the more tightly those
// crowd toward zero. It's exact below `capacity`, and has a standard error of about 3% above it.
must not panic

const capacity = 1024

// The hashes are distinct, and in rising order.
pub type Sketch { smallest: List<u64> = [] }
  claim @smallest.size <= capacity

pub fn Sketch.new() -> Sketch { Sketch {} }

// The sketch has every hash that it was given, up to this one.
fn Sketch.horizon(self) -> u64 {
  if @smallest.size < capacity { u64.max_value() } else { @smallest[capacity - 1] }
}

// Where the hash is, or where it belongs.
fn Sketch.place_of(self, hash: u64) -> Int { @smallest.partition_point(kept => kept < hash) }

fn Sketch.has(self, hash: u64) -> Bool { @smallest.get(@place_of(hash)) == hash }

pub fn Sketch.add(edit self, hash: u64) {
  if hash > @horizon() or @has(hash) { return }
  @smallest.insert(@place_of(hash), hash)
  @smallest.truncate(capacity)
}

// Scales up a count of the hashes that are at most `horizon`, to the whole range of hashes.
fn extrapolate(count: Size, horizon: u64) -> Size {
  estimate = i128(count) * (i128(u64.max_value()) + 1) / (i128(horizon) + 1)

  // Only a horizon of almost zero could be too large for a Size, and that does mean "endless".
  Size.of(estimate) else Size.largest()
}

pub fn Sketch.estimate(self) -> Size { extrapolate(@smallest.size, @horizon()) }

// Estimates how many of the values aren't in `earlier`. It samples those that both can judge.
pub fn Sketch.estimate_new(self, earlier: Sketch) -> Size {
  horizon = min(@horizon(), earlier.horizon())
  comparable = @smallest.filter(hash => hash <= horizon)

  // If `earlier` was so much larger that no sample is left, it was running away itself.
  if comparable.is_empty() { return @estimate() }
  unseen = comparable.count(hash => not earlier.has(hash))
  Size(i128(@estimate()) * unseen / comparable.size)
}
