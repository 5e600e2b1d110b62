// Tells the story of every removal that affects a period that's still kept.
must not panic

import ./metric { Stretches }
import ./period { Period, Removal, max_label_names }

// `restored` is when the first period without the removal began.
data Story { removal: Removal, allowance: Int, restored: Moment? = none }

spec fn Story.is_about(self, name: Text, at: Moment) -> Bool {
  @removal.estimate.label == name and @removal.at == at
}

fn Story.text(self) -> Text {
  claim tells_of_removal(result, @removal.estimate.label, @removal.at)

  Removal { estimate, at, series_before, series_after, .. } = @removal
  ending = if @restored is some(moment) { "{moment}" } else { "no" }
  "removed {estimate.label} at={at} values={estimate.values} new={estimate.new_values} "
    + "series={series_before} allowance={@allowance} merged={series_after} restored={ending}"
}

// A label can be restored as a period begins and removed again within it, so the time tells its
// removals apart.
fn stories_of(stretches: Stretches) -> List<Story> {
  claim every period in stretches.all {
    every name, removal in period.removals { result.any(story => story.is_about(name, removal.at)) }
  }

  var stories = Map<(Text, Moment), Story>()
  for index, period in stretches.all {
    invariant every key, story in stories { story.is_about(key.0, key.1) }
    invariant every done in stretches.all[..index] {
      every name, removal in done.removals { stories.has((name, removal.at)) }
    }

    next = stretches.all.get(index + 1)
    for name, removal in period.removals {
      has_ended = next is some(later) and later.removals.get(name)?.at != removal.at
      restored: Moment? = if has_ended { period.end_of(removal) } else { none }
      stories[(name, removal.at)] = Story { removal, allowance: period.allowance, restored }
    }
  }

  stories.values()
}

spec fn tells_of_removal(line: Text, name: Text, at: Moment) -> Bool {
  opaque
  line.starts_with("removed {name} at={at} ")
}

fn removal_lines(stretches: Stretches) -> List<Text> {
  claim every period in stretches.all {
    every name, removal in period.removals {
      result.any(line => tells_of_removal(line, name, removal.at))
    }
  }

  stories_of(stretches).map(story => story.text())
}

spec fn tells_of_crowding(line: Text, period: Period) -> Bool {
  opaque
  period.crowding is some(first)
    and line == "crowded {first.label} at={first.at} limit=32 until={period.end}"
}

fn crowding_text(period: Period) -> Text? {
  claim period.crowding is none or (result is some(line) and tells_of_crowding(line, period))

  crowding = try period.crowding
  "crowded {crowding.label} at={crowding.at} limit={max_label_names} until={period.end}"
}

fn crowding_lines(stretches: Stretches) -> List<Text> {
  claim every period in stretches.all {
    period.crowding is none or result.any(line => tells_of_crowding(line, period.value))
  }

  stretches.all.filter_map(period => crowding_text(period.value))
}

spec fn explains(lines: [Text], period: Period, name: Text) -> Bool {
  if period.removals.get(name) is some(removal) {
    lines.any(line => tells_of_removal(line, name, removal.at))
  } else {
    lines.any(line => tells_of_crowding(line, period))
  }
}

// A line for each removal, oldest first, and then one for each period with too many label names.
pub fn explain(stretches: Stretches) -> List<Text> {
  // **Explanations.** Each label that a period hides has a line: for its removal, with the time, or
  // else for that period's crowding.
  claim every period in stretches.all {
    every name: Text {
      if period.hides(name) { explains(result, period.value, name) }
    }
  }

  removal_lines(stretches) + crowding_lines(stretches)
}
