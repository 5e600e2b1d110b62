# Reviews

## 2027-01-07, of ccae510
All of this was seen in the built server, on real sockets. Options that aren't given are the defaults, and every increment is 1.

### What I tried
- A model of my own, written from README.md, NOTES.md and TICKET.md, on 24 servers with various `--allowance`, `--calm`, `--keep` and `--protect`. Each ran for 40 periods of steady, renamed, runaway and silent traffic. About 86,000 replies to TOTAL, EXPLAIN, LABELS and METRICS all agreed, apart from `at`, which wasn't compared. It didn't model crowding, which I tried by hand.
- Odd lines, values, times, steps and options, at and past each limit. Pipelined, cut-off and half-closed requests, a second server on either port, and a restart.
- Readers polling during 20,000 datagrams a second, 40 readers that never read, folds under load, and too little memory.
- The largest history of one metric: 1,440 periods of 10,000 series. A breakdown took 2 s, or 18 s with 14 million lines.

Nothing crashed the server, and no total disagreed with what it had counted.

### Bugs, worst first
**1. After one deploy, a protected label loses its place for good to the unprotected label that had been removed for its sake.**
- Input: `--period 1s --protect pod`. Each pod sends `http` once in each of two zones, in every period. Periods 1 and 2 have 600 pods, period 3 has those and then 600 new ones, and every later period has just the new ones.
- Right answer: `zone` is removed in period 1, and `pod` has to go in period 3. Then `pod` should come back after three calm periods, since 600 pods fit, and `zone` should stay out. README.md says "a label that doesn't fit beside the protected ones stays out", and the ticket says that no label trades places with a protected one.
- What it did: `zone` was restored at the start of period 7. `pod` was still `restored=no` in period 18, when I stopped, and `TOTAL http BY pod` had 16 `folded` lines. So the alerts that the option is for stay blind for as long as that traffic lasts.
- A smaller input does the same: `--allowance 4 --calm 1 --protect pod`, with the pods `a` to `c`, then `a` to `f`, then `d` to `f`.
- This does follow README.md's other rule, that the label with the fewest series comes back first, so its two rules disagree here. It's close to the second open question in NOTES.md, but no label has to be pushed out: both were already removed.

**2. One METRICS request can stop all counting for many seconds, lose other metrics' increments, and get no reply.**
- Input: `--period 1s --allowance 2`, with the options below. Each of the metrics gets three increments, whose labels all have the value 0, then 1, then 2, so they're all removed. Those metrics fall silent. After the wait, `pay:1|c` is sent steadily for 15 s, and one reader asks `METRICS` once.
- Right answer: a prompt reply, and all of `pay` counted. With 100,000 metrics that have no removals, METRICS takes 0.1 s and loses nothing at 20,000 datagrams a second. Rule 2 says that one metric's explosion costs no other, and the senders here are far below what the server can read.

| Options | Metrics × labels | Wait | METRICS | `pay` |
|-|-|-|-|-|
| `--max-metrics 100000 --calm 60 --keep 120` | 99,999 × 1 | 62 s | 1.6 s | 144,002 of 150,000 |
| `--max-metrics 50001` | 50,000 × 31 | 30 s | 7.4 s | 86,439 of 150,000 |
| `--max-metrics 20001 --calm 120 --keep 240` | 20,000 × 31 | 130 s | reset after 18 s, with no reply | 12,080 of 30,000 |
| `--calm 1440 --keep 1440` | 999 × 31 | 20 min | reset after 14 s, with no reply | wasn't sent |

Asking again is no quicker: in the last row, requests at 5, 10 and 15 minutes took 2, 10 and 7 s. STATS does count the loss, as `dropped_datagrams`.

**3. Minor: an amount over 10^15 is counted as `malformed`.**
- Input: `m:1000000000000001|c`, and then `STATS`.
- Right answer: `overflow 1`. README.md allows any whole number, and NOTES.md says that an increment that would take a metric past 10^15 "is refused as `overflow`".
- What it did: `malformed 1` and `overflow 0`.

### For the owner to decide
These follow README.md or NOTES.md, but could hurt a user.
1. **An order number that comes with a trace id can keep an innocent label out for good.** In each period, 600 steady hosts send once, and then 500 of them send again with a new `order` and `trace`. `host` was blamed in period 1, and was still out after 15 periods, though LABELS gave it `new=0` and the other two `new=500`. A trade only takes out one suspect.
2. **A protected label is removed if the protected labels alone don't fit** (the first open question). Renaming 600 pods does that under the default allowance, if the old and new ones share a period.
3. **A label that arrives while a protected one is out can keep it out for good** (the second open question). With `--allowance 4 --calm 1 --protect pod`, six pods and then three pods in two zones left `pod` out for all ten periods that followed.
4. **A flood of names can keep a protected label crowded out.** `pod` was steady for three periods and missed one. Then 40 new names came before it in each period, and all six of those were `folded` by `pod`.
5. **One metric's explosion can lose another's increments.** With `--allowance 10000`, one fold of 31 long labels lost 12,365 of another metric's datagrams at 50,000 a second, and none at 20,000. With 32 MB, such a metric filled the memory before it reached its allowance, so it wasn't folded, and the other metric was refused. Only STATS shows either loss, and TOTAL gives no hint of it.
6. **An order number in a metric's name shuts out every new metric.** After 1,000 such names, `pay` was refused. Their places are only freed after `--keep` periods.
7. **Some ordinary DogStatsD lines aren't counted:** those with `|@1`, a container field such as `|c:abc`, the amount `1.0`, or one label with two values. A comma in a value splits it, so `#u:/a?x=1,2` is counted under `/a?x=1`, with a label named `2`.
8. **A reply that can never fit waits for 30 s, and then gets `ERR busy`,** which README.md explains as "connect again later". With 64 MB, 10,000 values of 2 kB got that every time.
9. **A restart loses all totals and removals.**
