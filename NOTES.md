# Notes

## Open questions about the spec
- **Should totals survive a restart?** The spec doesn't say. They're kept in memory, as in StatsD, so a restart begins empty.
- **Which label is "most responsible"?** We take the one with the most values that it didn't have in the metric's previous period. Counting all values instead would blame a steady `host` label with 600 values for an `order` label that has only reached 401.
- **When have things "calmed down"?** We say: when the metric would have fit its allowance with the label back, for several whole periods in a row.
- **What if the order number is in the metric's name?** There's no label to fold. Once the collector has its limit of metrics, it refuses new ones, and those that it has lose nothing.

## Rules that must always hold
1. Folding a label never changes a metric's total.
2. One metric's explosion never costs another metric its detail.
3. A query grouped by a removed label says which periods can't be broken down. What it does break down is exact, and the parts add up to the total.
4. A metric never keeps more series in a period than its allowance.
5. A label is only removed when its metric exceeds the allowance, and every removal has an explanation.
6. A removed label comes back after things calm down.
7. Nothing that a sender or a reader writes can crash the collector.
