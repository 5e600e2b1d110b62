// One metric: counting in its open period, and closing each period as it ends.
must not panic

part past, metric_rules, past_rules

import ./period { Extent, Period }
import ./policy { ClockTime, Policy, max_periods, max_seconds }
import ./recovery { Recovery }
import ./selection { Selection }
import ./series { Count, Label, is_unambiguous }
import ./watcher { Estimate, HashKey, Watcher }

pub type Metric {
  pub readonly policy: Policy,

  // Each is a stretch: one period, or a whole silence.
  pub readonly closed: Deque<Frozen<Period>> = Deque(),

  // The period of the latest increment, which the next one only copies if a reader still holds it.
  pub readonly open: Frozen<Period>,

  // These are shared so that METRICS can read a silent metric's on another core.
  watcher: Frozen<Watcher>,
  recovery: Frozen<Recovery>,
}
  // **Periods.** At most `keep` are kept. They follow one another, as the operator laid them out.
  claim @closed.size < @policy.keep
  claim is_laid_out(@open.value, @policy) and is_single(@open.value, @policy)
  claim lead_up_to(@closed.items(), @policy, @open.start)
  claim every period in @closed.items() { is_kept(period.value, @policy, @open.start) }

  // A label doesn't come back during the open period.
  claim every _, removal in @open.removals { removal.extent is :whole }

  // Only a removed label is on trial.
  claim @recovery.is_for(@open.value)

  // Restoring goes by the same protected labels as folding does.
  claim identical(@recovery.protected, @policy.protected)

pub fn Metric.new(policy: Policy, key: HashKey, now: ClockTime) -> Metric {
  claim active(result.periods()).size == 0
  claim every name: Text { not result.open.hides(name) }

  Metric {
    policy,
    open: Frozen.of(Period(now.round_down(policy.period), policy.period, policy.allowance)),
    watcher: Frozen.of(Watcher(key)),
    recovery: Frozen.of(Recovery(key, policy)),
  }
}

pub fn Metric.add(edit self, labels: [Label], amount: Count, now: ClockTime) {
  require @open.series.has_room_for(amount)
  proved require is_unambiguous(labels)
  claim @open.series.total == old @open.series.total + amount
  claim @open.keeps_combinations(old @open.value, labels, amount)
  claim @open.hid_only_with_cause(old @open.value, labels)
  claim @open.kept_protected(old @open.value, @open.placed(labels), @policy.protected.value)
  claim identical(@closed, old @closed) and @expires() == (old self).expires()

  // Whether a period is calm is judged by the series that were really sent.
  claim @recovery.has_observed(old @recovery.value, @open.placed(labels), old @open.value)

  // Only a fold makes a label wait longer.
  claim if identical(@open.removals, old @open.removals) {
    every name: Text { @longest_wait(name) == (old self).longest_wait(name) }
  }

  @open.edit_value(open => {
    admitted = open.admit(labels, now)
    spec before = old @open.value
    proof filter_same(
      admitted,
      label => not open.hides(label.name),
      label => not before.hides(label.name),
    )

    proof filter_same(
      admitted,
      label => @recovery.protected.has(label.name) and not open.hides(label.name),
      label => @recovery.protected.has(label.name) and not before.hides(label.name),
    )

    prove every selection: Selection {
      if selection.is_shown_by(open) { selection.picks(admitted) == selection.picks(labels) }
    } by {
      selection.ignores_other_labels(labels, admitted)
    }

    // Editing a Frozen takes time, even if nothing changes.
    if not admitted.is_empty() { @watcher.edit_value(watcher => watcher.observe(admitted)) }
    if not open.removals.is_empty() {
      @recovery.edit_value(recovery => recovery.observe(admitted, open))
    }

    open.add(admitted, amount, @watcher.value, @policy.protected.value, now)
  })
}

fn Metric.close_period(edit self) {
  proved require @open.end.seconds() <= max_seconds
  claim @open.start == old @open.end and @open.is_empty()
  claim identical(@closed.items(), (old self).periods().last_items(@closed.size))
  claim every period in (old self).periods().first_items(old @closed.size + 1 - @closed.size) {
    not is_kept(period.value, @policy, @open.start)
  }

  claim every later: Moment {
    later < @open.start or identical(@left_at(later), (old self).left_at(later))
  }

  // A new period hides nothing new, and each label's wait is shorter, or has started again.
  claim every name: Text { not @open.hides(name) or (old @open).removals.has(name) }
  claim @open.has_freed_places_of(old @open.value, (old @watcher).regulars())
  claim @recovery.is_fresh() and @recovery.tries_all_of(@open.value)

  claim every name, _ in @open.removals {
    @longest_wait(name) < (old self).longest_silent_wait(name)
  }

  // One period takes no more than one off a wait, so no label is back too soon.
  claim every name: Text { @shortest_wait(name) >= (old self).shortest_wait(name) - 1 }

  // The next suspect is chosen from what this period ended with.
  claim @recovery.has_chosen_suspect(old @recovery.value, old @open.value, old @watcher.value)

  restored =
    @recovery.edit_value(recovery => recovery.end_period(@open.value, @watcher.value, @policy.calm))
  next = @open.next(restored, @watcher.regulars())
  spec names = @open.removals.keys()
  prove identical(next.removals.keys(), names.filter(name => name != restored))
  prove every name: Text {
    next.removals.keys().count(other => not @recovery.outranks(name, other))
        + (if restored is some(first) and not @recovery.outranks(name, first) { 1 } else { 0 })
      <= (old self).line_for(name)
  } by {
    @recovery.line_shortens(name, restored, names)
  }

  @watcher.edit_value(watcher => watcher.end_period())
  @closed.push_back(replace(edit @open, Frozen.of(next)))
  drop_too_old(edit @closed, @policy, proof_only(@open.start), @open.start)
}

// Closes the open period, which is empty, together with all of the others that have ended since.
fn Metric.close_silence(edit self, now: ClockTime) {
  proved require @is_fresh() and @recovery.tries_all_of(@open.value) and @open.end <= now
  claim @open.start == now.round_down(@policy.period) and @is_fresh()
  claim identical(@left_at(now), (old self).left_at(now))
  claim @closed.size <= old @closed.size + 1
  claim @open.has_freed_places_of(old @open.value, [])
  claim @has_recovered(old self) and @has_waited(old self)
  claim every period in @periods() {
    period.end <= old @open.start or (old self).is_on_time(period.value)
  }

  claim every period in @periods() {
    period.end > old @open.start or (old @closed).items().has(period)
  }

  start = @open.start
  end = now.round_down(@policy.period)
  proof spans_whole_periods(@open.value, @policy, now)
  count = (end - start).micros() / @policy.period.micros()
  names: ProofOnly<List<Text>> = proof_only(@open.removals.keys())
  turns = @recovery.edit_value(recovery => recovery.end_silence(count, @policy.calm, names))
  @open.edit_value(open => open.lengthen(end, name => {
    if turns.get(name) is some(turn) { Extent.until(start + @policy.period * turn) } else { :whole }
  }))

  next = @open.remainder(end, end + @policy.period)
  spec silence = @open
  @closed.push_back(replace(edit @open, Frozen.of(next)))
  drop_too_old(edit @closed, @policy, proof_only(end), end)

  // The metric is whole again, has lost no increment, and got each label back on time.
  proof next_is_laid_out(@open.value, @policy, now)
  proof the_others_stay_out(old self, silence.value, @open.value, turns, count)
  proof silence_adds_nothing(old self, silence, @closed.items(), @open)
  proof @silence_shortens_waits(old self, turns, count)
  proof @silence_was_on_time(old self, silence.value, turns, count)
}

// Closes every period that has ended.
pub fn Metric.advance(edit self, now: ClockTime) {
  claim @is_what_remains_of(old self, now)
  claim @has_recovered(old self) and @has_waited(old self)
  claim (old self).restores_on_time(@periods())
  claim if now < old @open.end { identical(self, old self) } else { @is_fresh() }
  claim if (old self).is_trimmed(now) { @is_trimmed(now) }
  claim terminates

  // **Waking.** It stores the period that ended, and at most one more for a silence of any length.
  claim @closed.size <= old @closed.size + 2

  // **Places.** After a silent period, every place is free again, apart from the removed labels'.
  claim if old @open.end + @policy.period <= now { @open.has_freed_places_of(old @open.value, []) }

  proof @is_on_time_so_far()
  if @open.end <= now {
    @close_period()
    prove @has_recovered(old self) and @has_waited(old self)
    prove (old self).is_on_time(@open.value)
    prove (old self).restores_on_time(@periods())
    if @open.end <= now {
      spec silent = self
      @close_silence(now)
      prove every period in @periods() {
        period.end <= silent.open.start or (old self).is_on_time(period.value)
      } by {
        silent.is_on_time_since(old self, period.value)
      }
    }
  }

  proof @none_is_too_old(now)
  proof rounds_to_start(@open.start, @policy.period, now)
}

// What the metric is once each period that has ended is closed. An increment would find it so.
pub fn Metric.caught_up(self, now: ClockTime) -> Metric {
  claim never panics
  claim terminates

  var later = copy self
  later.advance(now)
  later
}

pub fn Metric.estimates(self, now: ClockTime) -> List<Estimate> {
  if now < @open.end { @watcher.estimates() } else { [] }
}

pub fn Metric.series_count(self, now: ClockTime) -> Size {
  if now < @open.end { @open.series.counts.size } else { 0 }
}

fn Metric.without_past(self) -> Metric {
  Metric { policy: @policy, open: @open, watcher: @watcher, recovery: @recovery }
}

// How many labels a metric has out. Some of a silent one's may have come back, and working that out
// for every metric would stop the counting. So that's left for `count`, which can run on any core.
pub type Removed = known(Size) | silent(Box<Metric>, now: ClockTime)

pub fn Metric.removed(self, now: ClockTime) -> Removed {
  claim result.count() == @caught_up(now).open.removals.size

  if now < @open.end or @open.removals.is_empty() { return :known(@open.removals.size) }
  proof @has_no_need_of_the_past(now)
  :silent(Box.of(@without_past()), now)
}

pub fn Removed.count(self) -> Size {
  match self {
    :known(count) => count
    :silent(metric, now) => metric.caught_up(now).open.removals.size
  }
}
