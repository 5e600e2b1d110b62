// What one metric counted in one period.
must not panic

import ./series { Count, Label, SeriesSet }

pub type Period {
  pub readonly start: Moment,
  pub readonly end: Moment,
  pub readonly series: SeriesSet = SeriesSet(),
}

pub fn Period.new(start: Moment, length: Duration) -> Period {
  Period { start, end: start + length }
}

pub fn Period.is_empty(self) -> Bool { @series.counts.is_empty() }

pub fn Period.add(edit self, labels: [Label], amount: Count) {
  require @series.has_room_for(amount)

  @series.add(labels, amount)
}

pub fn Period.next(self) -> Period { Period(@end, @end - @start) }
