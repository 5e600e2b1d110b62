// The periods that each block of a reply covers.
must not panic

import ./breakdown { counted_in }
import ./metric { History }
import ./period { Period }
import ./request { StepLength, TotalQuery }

// Each block lies in one step, and the block before it in another.
spec fn are_steps(blocks: [List<Frozen<Period>>], step: StepLength) -> Bool {
  every at, block in blocks {
    block.size > 0
      and (every period in block {
        period.start.round_down(step) == block[0].start.round_down(step)
      })
      and (at == 0 or every period in blocks[at - 1] {
        period.start.round_down(step) != block[0].start.round_down(step)
      })
  }
}

proof fn runs_are_steps(periods: [Frozen<Period>], step: StepLength) {
  decreases periods.size

  spec runs = periods.chunks_by(period => period.start.round_down(step))
  claim identical(runs.flat_map(run => run), periods)
  claim are_steps(runs, step)

  if periods.size > 0 { runs_are_steps(periods[runs[0].size..], step) }
}

// There's one for each step of an EVERY, oldest first. Without EVERY there's always just one.
pub fn blocks_of(history: History, query: TotalQuery) -> List<History> {
  // **Steps.** The blocks have each period that the request covers, once and in order, so their
  // totals add up to the total without EVERY.
  spec wanted = history.filter(period => query.covers(period.value))
  claim identical(result.flat_map(block => block), wanted)
  claim result.sum(block => block.sum(period => counted_in(period.value, query.filter)))
    == wanted.sum(period => counted_in(period.value, query.filter))
  claim if query.step is some(length) { are_steps(result, length) } else { result.size == 1 }

  covered = history.filter(period => query.covers(period.value))
  step = query.step else return [covered]
  proof runs_are_steps(covered, step)
  blocks: List<History> =
    covered.chunks_by(period => period.start.round_down(step)).map(block => copy block)
  prove identical(blocks, covered.chunks_by(period => period.start.round_down(step)))
  proof sum_by_pieces(covered, blocks, period => counted_in(period.value, query.filter))
  blocks
}
