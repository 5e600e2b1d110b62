// Tells the story of every removal that affects a period that's still kept.
import ./metric { History }
import ./period { Period, Removal, max_label_names }

// `restored` is when the first period without the removal began.
data Story { removal: Removal, allowance: Int, restored: Moment? = none }

fn Story.text(self) -> Text {
  Removal { estimate, at, series_before, series_after } = @removal
  ending = if @restored is some(moment) { "{moment}" } else { "no" }
  "removed {estimate.label} at={at} values={estimate.values} new={estimate.new_values} "
    + "series={series_before} allowance={@allowance} merged={series_after} restored={ending}"
}

// A label can be restored as a period begins and removed again within it, so the time tells its
// removals apart.
fn stories_of(history: History) -> List<Story> {
  var stories = Map<(Text, Moment), Story>()
  for index, period in history {
    next = history.get(index + 1)
    for name, removal in period.removals {
      has_ended = next is some(later) and later.removals.get(name)?.at != removal.at
      restored: Moment? = if has_ended { period.end } else { none }
      stories[(name, removal.at)] = Story { removal, allowance: period.allowance, restored }
    }
  }

  stories.values()
}

fn crowding_text(period: Period) -> Text? {
  crowding = try period.crowding
  "crowded {crowding.label} at={crowding.at} limit={max_label_names} until={period.end}"
}

// A line for each removal, oldest first, and then one for each period with too many label names.
pub fn explain(history: History) -> List<Text> {
  stories_of(history).map(story => story.text())
    + history.filter_map(period => crowding_text(period.value))
}
