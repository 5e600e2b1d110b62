# Notes

## Rules that must always hold
1. **Totals.** Folding a label, protecting it or bringing it back never changes a metric's total. A label's coming back, by a trade or otherwise, changes no earlier period.
2. **Isolation.** One metric's explosion never costs another metric its detail, so long as the options fit the memory.
3. **Allowance.** A metric never keeps more series in a period than its allowance.
4. **Breakdowns.** A query grouped by a removed label says which periods can't be broken down. What it does break down is exact, by one label or several and under any filter. The `value`, `unlabeled` and `folded` amounts add up to `total`, and the steps' totals add up to the total without EVERY.
5. **Filters.** A filtered total is never a guess. In the periods covered, what was counted and truly meets the filter is at least `total`, and at most `total` plus the `unknown` amounts.
6. **Removals.** A label is only removed when its metric exceeds the allowance or its room for label names, and every removal has an explanation.
7. **Restoring.** A removed label comes back after `--calm` calm periods of any kind, when its turn comes, and never sooner. If the protected labels fit together and there's no other fold, a removed one is back within `--calm` whole periods, plus one for each removed protected label.
8. **Protection.** A fold removes no protected label unless the protected labels alone exceed the allowance, when the totals and the allowance come first. A protected label is never a period's suspect, and protecting it makes no difference to a metric that's never sent it.
9. **No crashes.** Nothing that a sender or a reader writes can crash the collector. That comes before counting, so increments are refused while the whole process, with its unread replies, is at 90% of its memory limit.
10. **Silence and readers.** Apart from that, neither a metric's silence nor a request that waits makes the collector refuse increments that it would otherwise count. However long metrics have been silent, one takes no more memory when it wakes, and METRICS answers promptly while counting carries on.
11. **A reply's memory.** Whether a breakdown fits the memory goes by the size of its reply, however many periods repeat its values.

## Other rules that a user would notice
- An order number in a metric's name leaves no label to fold. Once the collector has its limit of metrics, it refuses new ones, and those that it has lose nothing.
- A line is `malformed` if it isn't a counter, has a sample rate or another extra field, or gives one label two values. The other lines of its datagram still count.
- A TOTAL that had to wait for memory tells of the periods as they are after the wait.
- A metric can count up to 10^15 in one period. A single amount over 10^15 is `malformed`. Only a valid amount that would take its period's total past 10^15 is `overflow`.
- An increment belongs to the period in which it's read. Periods start at multiples of their length since 1970, in UTC. Setting the system's clock while the server runs doesn't move them.
- FROM and TO take in the whole of each period that the range overlaps. TO itself is outside the range, and has to be after FROM.
- A metric with no increments in any kept period is forgotten, along with its removals, but only once it has been silent for a whole period.
- A period with no increments counts as calm, and is never listed as `folded`. When values are judged new, or a suspect is chosen, periods without any labels are skipped. A label that had no place doesn't count. A protected one does, so there's no suspect after a period that had only protected labels.
- If labels tie on new values, the one with more values is blamed, and then the first by name. Labels that are ready to come back, and tie on series, go by name.
- A label that comes back as a period begins isn't that period's suspect, since it was still removed when the last one ended.
- Too many label names aren't a fold, so a crowded period can still be calm, in any way.
- A removal is explained for as long as any period that it affects is kept.
- A period with too many label names can't be broken down by any label that had no place in it, even one that was never sent. So it's `folded` for such a label in BY, and `unknown` for one in WHERE.
- An increment of 0 is still an increment, so a `value`, `folded` or `unknown` line can have the amount 0.
- Combinations with equal amounts go by the first label's value, then by the second's, and so on. `null` is first, and values go by their bytes.
- A WHERE may repeat a value. Its values need white space between them and after the last. One with half of a surrogate pair, such as `"\ud83d"`, is a `bad_request`, since no label can have it.
- The label in a WHERE is any one word, and one in BY is any without a comma. A name that no sender could use is just a label that no increment has.
- EVERY's length is one word, so `5m30s` and not `5min 30s`. It may be longer than a day, or than all that's kept.
- Names in `--protect` match exactly, including their case. If the option is given twice, the last one counts, as for any other. A list that starts with a dash is written `--protect=-name`.
