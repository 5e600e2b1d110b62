// Estimates how many values each of a metric's labels takes, to find the one that's running away.
must not panic

import siphash
import ./series { Label }
import ./sketch { Sketch }

// It's secret, so that a sender can't choose values that fool the sketches.
pub type HashKey = [u8; 16]

// `new_values` are those that the label didn't have in the last period with any labels.
pub data Estimate { label: Text, values: Size, new_values: Size }

pub type Watcher {
  key: HashKey,
  current: Map<Text, Sketch> = Map(),
  earlier: Map<Text, Sketch> = Map(),
}

pub fn Watcher.new(key: HashKey) -> Watcher { Watcher { key } }

pub fn hash_of(key: HashKey, label: Label) -> u64 {
  siphash.siphash13(key, siphash.siphash13(key, 0, label.name), label.value)
}

pub fn Watcher.observe(edit self, labels: [Label]) {
  for label in labels {
    hash = hash_of(@key, label)
    @current.get_or_insert_by(label.name, () => Sketch()).add(hash)
  }
}

pub fn Watcher.labels(self) -> List<Text> { @current.keys() }

// The labels of this period that the last one with any labels had too.
pub fn Watcher.regulars(self) -> List<Text> { @labels().filter(name => @earlier.has(name)) }

// A period without labels leaves `earlier` alone, or a pause would make every value look new.
pub fn Watcher.end_period(edit self) {
  if not @current.is_empty() { @earlier = replace(edit @current, Map()) }
}

pub fn Watcher.estimate(self, label: Str) -> Estimate {
  sketch = @current.get(label) else return Estimate { label, values: 0, new_values: 0 }
  values = sketch.estimate()
  new_values = if @earlier.get(label) is some(earlier) {
    sketch.estimate_new(earlier)
  } else {
    values
  }

  Estimate { label, values, new_values }
}

fn Watcher.rank_key(self, label: Str) -> (Int, Int, Str) {
  estimate = @estimate(label)
  (-estimate.new_values, -estimate.values, label)
}

// Ranks labels by how responsible they are for new series, most responsible first.
pub fn Watcher.rank(self, labels: [Text]) -> List<Text> {
  claim every label in labels { result.has(label) }

  // **Blame.** No label comes before one that's estimated to have more new values.
  claim every i in 1..result.size {
    @estimate(result[i - 1]).new_values >= @estimate(result[i]).new_values
  }

  labels.sorted_by(label => @rank_key(label))
}

// The label that `rank` puts first.
pub fn Watcher.highest_ranked(self, labels: [Text]) -> Text? {
  claim (result is none) == labels.is_empty()
  claim if result is some(first) {
    labels.has(first)
      and every label in labels { @estimate(label).new_values <= @estimate(first).new_values }
  }

  labels.min_by(label => @rank_key(label))
}

// The estimates for all the labels of this period, in order of rank.
pub fn Watcher.estimates(self) -> List<Estimate> { @rank(@labels()).map(label => @estimate(label)) }
