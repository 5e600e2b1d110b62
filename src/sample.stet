// Adds up the sizes of distinct items, in bounded memory. It's exact below `capacity` items. Above
// that it keeps a sample, chosen by their hashes, and has a standard error of about 1%. Adding an
// item again never changes the sum.
must not panic

pub const capacity = 16_384

type Unit = Int where it >= 1

// An item that's smaller than `unit` has a chance of size / unit to be kept, and then stands for a
// whole unit.
pub type Sample { sizes: Map<u64, Int> = Map(), unit: Unit = 1 }

pub fn Sample.new() -> Sample { Sample {} }

// A unit is a power of two, so an item that's left out would be left out of every later sample too.
fn is_kept(hash: u64, size: Int, unit: Unit) -> Bool { Int(hash >> 1) % unit < size }

pub fn Sample.add(edit self, hash: u64, size_of: fn() -> Int) {
  if @sizes.has(hash) { return }
  size = size_of()
  if is_kept(hash, size, @unit) { @sizes[hash] = size }

  while @sizes.size >= capacity {
    @unit = @unit.saturating_mul(2)
    @sizes.retain((each, its_size) => is_kept(each, its_size, @unit))
  }
}

// A sum that's too large for an Int is more than any memory anyway.
pub fn Sample.sum(self) -> Int {
  var sum = 0
  for _, size in @sizes { sum = sum.saturating_add(max(size, @unit)) }

  sum
}
