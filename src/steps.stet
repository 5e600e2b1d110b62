// The periods that each block of a reply covers.
must not panic

import ./metric { History }
import ./request { TotalQuery }

// There's one for each step of an EVERY, oldest first. Without EVERY there's always just one.
pub fn blocks_of(history: History, query: TotalQuery) -> List<History> {
  covered = history.filter(period => query.covers(period.value))
  step = query.step else return [covered]
  covered.chunks_by(period => period.start.round_down(step)).map(block => copy block)
}
