// One metric's recent periods.
must only panic explicitly

import ./period { Period }
import ./policy { Policy }
import ./recovery { Recovery }
import ./series { Count, Label, is_unambiguous }
import ./watcher { Estimate, HashKey, Watcher }

// A metric's periods, oldest first. They're shared with the metric, and not copied.
pub type History = List<Frozen<Period>>

pub type Metric {
  closed: Deque<Frozen<Period>> = Deque(),

  // An increment only copies this if a reader still holds it.
  pub readonly open: Frozen<Period>,
  watcher: Watcher,
  recovery: Recovery,

  // When the latest period with an increment will be too old to keep.
  pub readonly expires: Moment,
}

pub fn Metric.new(policy: Policy, key: HashKey, now: Moment) -> Metric {
  Metric {
    open: Frozen.of(Period(now.round_down(policy.period), policy.period, policy.allowance)),
    watcher: Watcher(key),
    recovery: Recovery(key),
    expires: now,
  }
}

pub fn Metric.add(edit self, labels: [Label], amount: Count, policy: Policy, now: Moment) {
  require @open.series.has_room_for(amount)
  proved require is_unambiguous(labels)
  claim @open.series.total == old @open.series.total + amount
  claim @open.stays_exact(old @open.value, labels, amount)
  claim @open.hid_only_with_cause(old @open.value, labels)
  claim identical(@closed, old @closed)

  @open.edit_value(open => {
    admitted = open.admit(labels, now)
    @watcher.observe(admitted)
    @recovery.observe(admitted, open)
    open.add(admitted, amount, @watcher, now)
  })

  @expires = @open.start + policy.period * policy.keep
}

// Closes every period that has ended.
pub fn Metric.advance(edit self, policy: Policy, now: Moment) {
  while @open.end <= now {
    next = @open.next(@recovery.end_period(@open.value, policy.calm), @watcher.regulars())
    @watcher.end_period()
    @closed.push_back(replace(edit @open, Frozen.of(next)))
    if @closed.size >= policy.keep { @closed.pop_front() }
  }
}

pub fn Metric.history(self) -> History {
  var periods = @closed.map(period => copy period)
  periods.push(@open)
  periods
}

pub fn Metric.estimates(self) -> List<Estimate> { @watcher.estimates() }
