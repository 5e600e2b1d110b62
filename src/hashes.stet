// A set of hashes, in a sorted list. That takes well under half of a Set's memory, which matters
// because a metric can have two for each removed label, and they may all grow at once.
must not panic

pub type Hashes { sorted: List<u64> = [] }
  claim every i in 0..@sorted.size {
    every j in 0..i { @sorted[j] < @sorted[i] }
  }

pub fn Hashes.new() -> Hashes { Hashes {} }

pub fn Hashes.size(self) -> Size { @sorted.size }

pub spec fn Hashes.has(self, hash: u64) -> Bool { @sorted.has(hash) }

pub fn Hashes.add(edit self, hash: u64) {
  claim every other: u64 { @has(other) == (other == hash or (old self).has(other)) }
  claim @size() == (old self).size() + if (old self).has(hash) { 0 } else { 1 }

  at = @sorted.partition_point(known => known < hash)
  if @sorted.get(at) != hash { @sorted.insert(at, hash) }
}
