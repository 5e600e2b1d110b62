# Notes

## Rules that must always hold
1. Folding a label never changes a metric's total.
2. One metric's explosion never costs another metric its detail.
3. A query grouped by a removed label says which periods can't be broken down. What it does break down is exact, by one label or several and under any filter: the `value`, `unlabeled` and `folded` amounts add up to `total`.
4. A metric never keeps more series in a period than its allowance.
5. A label is only removed when its metric exceeds the allowance or its room for label names, and every removal has an explanation.
6. A removed label comes back after `--calm` calm periods of any kind, when its turn comes, and never sooner.
7. Nothing that a sender or a reader writes can crash the collector. That comes before counting, so increments are refused while the whole process, with its unread replies, is at 90% of its memory limit.
8. Trading places changes no total and no earlier period.
9. A filtered total is never a guess. In the periods covered, what was counted and truly meets the filter is at least `total`, and at most `total` plus the `unknown` amounts.
10. The steps' totals add up to the total without EVERY.
11. Protecting a label changes no metric's total.
12. A metric that's never sent a protected label gets just the replies that it would without `--protect`.
13. A fold removes no protected label unless the protected labels alone exceed the allowance, and a protected label is never a period's suspect. If they do exceed it, rules 1 and 4 win.
14. If the protected labels fit together and there's no other fold, a removed one is back within `--calm` whole periods, plus one for each removed protected label.
15. The memory that a metric takes when it wakes doesn't grow with the length of its silence.
16. METRICS answers promptly however long metrics have been silent, and counting carries on meanwhile.
17. Neither a metric's silence nor a request that waits makes the collector refuse increments that it would otherwise count, unless rule 7 needs it.
18. Whether a breakdown fits the memory goes by the size of its reply, however many periods repeat its values.

## Other rules that a user would notice
- The "most responsible" label is the unprotected one with the most values that it didn't have in the metric's previous period. In a metric's first period, as after a restart, every value is new.
- Things have "calmed down" when the metric would have fit its allowance with the label back, or a trade would have, for `--calm` whole periods in a row. README.md has the rules for a trade, and for a protected label.
- Totals don't survive a restart.
- An order number in a metric's name leaves no label to fold. Once the collector has its limit of metrics, it refuses new ones, and those that it has lose nothing.
- There's no allowance in bytes, and rule 2 assumes options that fit the memory. Metrics share one socket and the process's memory, so if datagrams arrive faster than they're read, or memory is 70% full, increments of any metric are lost, and STATS counts the loss.
- A line is `malformed` if it isn't a counter, has a sample rate or another extra field, or gives one label two values. The other lines of its datagram still count.
- A TOTAL that had to wait for memory tells of the periods as they are after the wait.
- A request of more than 1,024 bytes is a `bad_request`.
- The order of labels doesn't matter, and a bare label such as `#canary` has the empty value.
- A metric can count up to 10^15 in one period. A single amount over 10^15 is `malformed`. Only a valid amount that would take its period's total past 10^15 is `overflow`.
- An increment belongs to the period in which it's read. Periods start at multiples of their length since 1970, in UTC. Setting the system's clock while the server runs doesn't move them.
- FROM and TO take in the whole of each period that the range overlaps. TO itself is outside the range, and has to be after FROM.
- A metric with no increments in any kept period is forgotten, along with its removals, but only once it has been silent for a whole period.
- A period with no increments counts as calm, and is never listed as `folded`. When values are judged new, or a suspect is chosen, periods without any labels are skipped. A label that had no place doesn't count. A protected one does, so there's no suspect after a period that had only protected labels.
- If labels tie on new values, the one with more values is blamed, and then the first by name. Labels that are ready to come back, and tie on series, go by name.
- A label that comes back as a period begins isn't that period's suspect, since it was still removed when the last one ended.
- Too many label names aren't a fold, so a crowded period can still be calm, in any way.
- A removal is explained for as long as any period that it affects is kept.
- Label names get their 32 places in order of arrival. A removed label, and one that was seen in both of the last two periods, keeps its place.
- A period with too many label names can't be broken down by any label that had no place in it, even one that was never sent. So it's `folded` for such a label in BY, and `unknown` for one in WHERE.
- An increment of 0 is still an increment, so a `value`, `folded` or `unknown` line can have the amount 0.
- Combinations with equal amounts go by the first label's value, then by the second's, and so on. `null` is first, and values go by their bytes.
- A WHERE may repeat a value. Its values need white space between them and after the last. One with half of a surrogate pair, such as `"\ud83d"`, is a `bad_request`, since no label can have it.
- The label in a WHERE is any one word, and one in BY is any without a comma. A name that no sender could use is just a label that no increment has.
- EVERY's length is one word, so `5m30s` and not `5min 30s`. It may be longer than a day, or than all that's kept.
- Names in `--protect` match exactly, including their case. If the option is given twice, the last one counts, as for any other. A list that starts with a dash is written `--protect=-name`.
