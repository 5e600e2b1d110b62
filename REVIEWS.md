# Reviews

## 2027-01-07, of ccae510
All of this was seen in the built server, on real sockets. Options that aren't given are the defaults, and every increment is 1.

### What I tried
- A model of my own, written from README.md, NOTES.md and TICKET.md, on 24 servers with various `--allowance`, `--calm`, `--keep` and `--protect`. Each ran for 40 periods of steady, renamed, runaway and silent traffic. About 86,000 replies to TOTAL, EXPLAIN, LABELS and METRICS all agreed, apart from `at`, which wasn't compared. It didn't model crowding, which I tried by hand.
- Odd lines, values, times, steps and options, at and past each limit. Pipelined, cut-off and half-closed requests, a second server on either port, and a restart.
- Readers polling during 20,000 datagrams a second, 40 readers that never read, folds under load, and too little memory.
- The largest history of one metric: 1,440 periods of 10,000 series. A breakdown took 2 s, or 18 s with 14 million lines.

Nothing crashed the server, and no total disagreed with what it had counted.

### Bugs, worst first
**1. After one deploy, a protected label loses its place for good to the unprotected label that had been removed for its sake.**
- Input: `--period 1s --protect pod`. Each pod sends `http` once in each of two zones, in every period. Periods 1 and 2 have 600 pods, period 3 has those and then 600 new ones, and every later period has just the new ones.
- Right answer: `zone` is removed in period 1, and `pod` has to go in period 3. Then `pod` should come back after three calm periods, since 600 pods fit, and `zone` should stay out. README.md says "a label that doesn't fit beside the protected ones stays out", and the ticket says that no label trades places with a protected one.
- What it did: `zone` was restored at the start of period 7. `pod` was still `restored=no` in period 18, when I stopped, and `TOTAL http BY pod` had 16 `folded` lines. So the alerts that the option is for stay blind for as long as that traffic lasts.
- A smaller input does the same: `--allowance 4 --calm 1 --protect pod`, with the pods `a` to `c`, then `a` to `f`, then `d` to `f`.
- This does follow README.md's other rule, that the label with the fewest series comes back first, so its two rules disagree here. It's close to the second open question in NOTES.md, but no label has to be pushed out: both were already removed.

**2. One METRICS request can stop all counting for many seconds, lose other metrics' increments, and get no reply.**
- Input: `--period 1s --allowance 2`, with the options below. Each of the metrics gets three increments, whose labels all have the value 0, then 1, then 2, so they're all removed. Those metrics fall silent. After the wait, `pay:1|c` is sent steadily for 15 s, and one reader asks `METRICS` once.
- Right answer: a prompt reply, and all of `pay` counted. With 100,000 metrics that have no removals, METRICS takes 0.1 s and loses nothing at 20,000 datagrams a second. Rule 2 says that one metric's explosion costs no other, and the senders here are far below what the server can read.

| Options | Metrics × labels | Wait | METRICS | `pay` |
|-|-|-|-|-|
| `--max-metrics 100000 --calm 60 --keep 120` | 99,999 × 1 | 62 s | 1.6 s | 144,002 of 150,000 |
| `--max-metrics 50001` | 50,000 × 31 | 30 s | 7.4 s | 86,439 of 150,000 |
| `--max-metrics 20001 --calm 120 --keep 240` | 20,000 × 31 | 130 s | reset after 18 s, with no reply | 12,080 of 30,000 |
| `--calm 1440 --keep 1440` | 999 × 31 | 20 min | reset after 14 s, with no reply | wasn't sent |

Asking again is no quicker: in the last row, requests at 5, 10 and 15 minutes took 2, 10 and 7 s. STATS does count the loss, as `dropped_datagrams`.

**3. Minor: an amount over 10^15 is counted as `malformed`.**
- Input: `m:1000000000000001|c`, and then `STATS`.
- Right answer: `overflow 1`. README.md allows any whole number, and NOTES.md says that an increment that would take a metric past 10^15 "is refused as `overflow`".
- What it did: `malformed 1` and `overflow 0`.

### For the owner to decide
These follow README.md or NOTES.md, but could hurt a user.
1. **An order number that comes with a trace id can keep an innocent label out for good.** In each period, 600 steady hosts send once, and then 500 of them send again with a new `order` and `trace`. `host` was blamed in period 1, and was still out after 15 periods, though LABELS gave it `new=0` and the other two `new=500`. A trade only takes out one suspect.
2. **A protected label is removed if the protected labels alone don't fit** (the first open question). Renaming 600 pods does that under the default allowance, if the old and new ones share a period.
3. **A label that arrives while a protected one is out can keep it out for good** (the second open question). With `--allowance 4 --calm 1 --protect pod`, six pods and then three pods in two zones left `pod` out for all ten periods that followed.
4. **A flood of names can keep a protected label crowded out.** `pod` was steady for three periods and missed one. Then 40 new names came before it in each period, and all six of those were `folded` by `pod`.
5. **One metric's explosion can lose another's increments.** With `--allowance 10000`, one fold of 31 long labels lost 12,365 of another metric's datagrams at 50,000 a second, and none at 20,000. With 32 MB, such a metric filled the memory before it reached its allowance, so it wasn't folded, and the other metric was refused. Only STATS shows either loss, and TOTAL gives no hint of it.
6. **An order number in a metric's name shuts out every new metric.** After 1,000 such names, `pay` was refused. Their places are only freed after `--keep` periods.
7. **Some ordinary DogStatsD lines aren't counted:** those with `|@1`, a container field such as `|c:abc`, the amount `1.0`, or one label with two values. A comma in a value splits it, so `#u:/a?x=1,2` is counted under `/a?x=1`, with a label named `2`.
8. **A reply that can never fit waits for 30 s, and then gets `ERR busy`,** which README.md explains as "connect again later". With 64 MB, 10,000 values of 2 kB got that every time.
9. **A restart loses all totals and removals.**

## 2027-01-07, of 6fdd27b
The code is the same as in the review above, whose findings I didn't try again. This too was all seen in the built server, with default options unless they're given, and increments of 1. A memory limit is `STET_MEMORY`.

### What I tried
- Memory over time: the room that a reply asks for, readers that wait or stall while periods expire, and metrics that wake after a long silence.
- Pauses in counting: up to 5 million series expiring at once, and pipelined METRICS, LABELS and TOTAL during 20,000 datagrams a second.
- Blame and trades with 9,900 hosts, with hosts that churn or report every other period, with batch jobs, and after a burst of label names.
- Empty and largest datagrams, IPv6, a period of 1.234567 s, a process that's stopped and continued, 50,000 mutated lines and 10,000 mutated requests.

The process never died, and I saw no wrong amount for what it had counted. Pipelined readers, and one that stopped reading a 7 MB reply, cost no increments.

### Bugs, worst first
**1. A breakdown that easily fits the memory is refused, when many values recur.**
- Input: `--period 1s --allowance 10000`, with 256 MB. 18,000 devices each send `m:1|c|#device:UUID` in every other period, so a period has 9,000 series and nothing is folded. After 63 periods, ask `TOTAL m BY device`.
- Right answer: 18,003 lines, under 1 MB, at once. The server was using 107 MB. It gave the same 18,000 values in 0.04 s with FROM set 10 s back, and with 16,000 devices it answered the whole request in 0.14 s.
- What it did: waited 30 s, and said `ERR busy`. Asking again did the same.
- The default allowance has it too. With `--period 1s --keep 300` and 64 MB, send 1,000 short values in each of 150 periods, in rotation. 16,000 different values were answered in 0.03 s, and 17,000 got `ERR busy`, with 25 MB in use.
- This isn't gap 8 above, where the reply really was too large.

**2. One request that's going to be refused makes the server refuse other metrics' increments.**
- Input: `--period 1s`, with 64 MB. In each period, `m` gets 500 new values of `url`, of 1,000 bytes each. That settles at 37 MB, with no fold and no refusal. After 72 s, send `pay:1|c` 100 times a second for 35 s, and ask `TOTAL m BY url` once.
- Right answer: `ERR busy`, and `total 3500` for `pay`, as it is if the request has no BY. The traffic fits the memory, and the ticket "Ask which routes failed, and when" says that a reply that's too large is refused "and counting carries on during a large one".
- What it did: grew to 47 MB while the reader waited for its `ERR busy`. `pay` had `total 2631`, and STATS had `out_of_memory 6399`.
- It seems to need short periods: a similar run with `--period 10s --keep 8` grew by 8 MB, and lost nothing. The wait in bug 1 also grew the server, from 107 MB to 159 MB.

**3. A few increments to metrics that have been silent can take a great deal of memory, lose other metrics' increments, and shut out every reader for minutes.**
- Input: `--period 1s`, with the options below. Each metric gets one increment with no labels, is silent for the wait, and then gets one more. `pay` is sent 20,000 times a second for 12 s, from 1 s before they wake. In the last row there's no such stream, and each metric's first increment is followed by 31 that each have a different bare label of 200 letters, so those are all removed.
- Right answer: all of `pay` counted, and readers answered. README.md puts a series at 300 bytes to 5 kB, and gives no cost for a period with no series. It says that increments are refused at 70% of the limit, and only names a fold during a read as going over it, "briefly".

| Options | Metrics | Wait | Memory | What it did |
|-|-|-|-|-|
| `--keep 1440`, 256 MB | 999 | 1,370 s | 3 MB to 182 MB | `pay` had 20,108 of 240,000, with `out_of_memory 220388` |
| `--keep 1440 --max-metrics 20001`, no limit | 20,000 | 300 s | 17 MB to 1,597 MB | `pay` had 229,053 of 240,000, with `dropped_datagrams 10947` |
| `--keep 600 --calm 600 --allowance 1`, 32 MB | 4 | 400 s | 3 MB to 43 MB | After one datagram of four lines, even STATS was reset or timed out for over 5 minutes. Nothing was counted for over 6 |

README.md's worst case, of allowance × keep × max-metrics series, doesn't fit the limit in the first row or the last. But these metrics never had more than two series each, and the second row has no limit.

### For the owner to decide
These follow README.md or NOTES.md, but could hurt a user.
1. **A trade can be undone at once, every time.** Each period has 600 hosts, 440 of them new, and then 900 new orders on one steady host. `host` was restored in periods 5, 9 and 13, and removed again within each, since the fold comes when `order` has only 401 values. All 16 periods were `folded` by `host`, and EXPLAIN never named `order`.
2. **A steady label that reports less often than the period looks new for ever.** 600 hosts send in every other period, and just one of them in between. From period 6, they also send 500 new orders. `host` was blamed with `new=599`, and was still out in period 20, while `order` kept its 4,000 values.
3. **One burst of label names can crowd later periods.** A metric with 999 pods got 100 bare labels such as `order_7` in period 3. 31 were removed, and those keep their places until they come back, one in each period. From period 5 it had just 10 series and six names, five of them new, yet periods 5 to 9 were all crowded.
4. **The first increments after an outage can be dropped.** With `--period 10s --keep 10`, 999 metrics of 1,000 series were sent at 4,000 datagrams a second for ten periods, and then not at all for ten. When they resumed, the server paused for 1.1 s, and 20,200 increments were lost. Under steady traffic, it paused at each period's end for 0.2 s with a million series to a period, and up to 0.8 s with five million, but lost none.
5. **An error message in a label can lose the increment, instead of being folded.** `m:1|c|#status:500,err:timeout, retrying 3` is `malformed`, as is a value with `|`. So the errors are missing from `TOTAL m BY status`, and only STATS shows it. This adds to gap 7 above.
