// Chooses which labels a fold removes, once a period has more series than its allowance.
must not panic

import ./policy { Allowance }
import ./series {
  SeriesSet, all_but, count_kept, count_series, keeping_fewer_only_merges, removing_only_merges,
}

// Chooses which labels to remove, from all that the series have, ranked most responsible first.
//
// Removing them one by one until the series fit would take innocent labels too, whenever a removal
// merges nothing. So this starts with all of them, and spares each that it can, least responsible
// first. Two labels that run away together, such as an order and its trace, are both left.
//
// The protected labels are spared before any other, so they're all kept unless they alone exceed
// the allowance. Then there's no other way to keep both it and the total.
fn choose_culprits(
  series: SeriesSet,
  unprotected: [Text],
  protected: [Text],
  allowance: Allowance,
) -> List<Text> {
  proved require series.only_uses(unprotected + protected) and series.counts.size > allowance
  proved require every name in protected { not unprotected.has(name) }
  claim every name in result { unprotected.has(name) or protected.has(name) }
  claim count_series(series.counts.keys(), result) <= allowance

  // None of them could be spared, and if the most responsible is enough, it goes alone.
  claim every name in result {
    count_series(series.counts.keys(), all_but(result, name)) > allowance
  }

  spec highest = (unprotected + protected).first_items(1)
  claim if count_series(series.counts.keys(), highest) <= allowance { result == highest }

  // A protected one couldn't be spared even with all of the unprotected labels out.
  claim every name in result {
    unprotected.has(name)
      or count_series(series.counts.keys(), unprotected + all_but(result, name)) > allowance
  }

  spec keys = series.counts.keys()
  proof series.count_unchanged()

  ranked = unprotected + protected

  // Usually the first is enough. The loop would agree, but increments pile up while it runs.
  first = ranked.first_items(1)
  if series.size_without(first) <= allowance { return first }

  proof series.all_merge_into_one(ranked)
  var culprits = copy ranked
  for at, name in reverse ranked {
    invariant every culprit in culprits { ranked.has(culprit) }
    invariant every tried in ranked[at..] {
      not culprits.has(tried) or count_series(keys, all_but(culprits, tried)) > allowance
    }

    invariant at < unprotected.size or every each in unprotected { culprits.has(each) }
    invariant every tried in ranked[at..] {
      unprotected.has(tried)
        or not culprits.has(tried)
        or count_series(keys, unprotected + all_but(culprits, tried)) > allowance
    }

    others = culprits.filter(culprit => culprit != name)
    prove every tried in ranked {
      count_series(keys, unprotected + all_but(culprits, tried))
        <= count_series(keys, unprotected + all_but(others, tried))
    } by {
      removing_only_merges(
        keys,
        unprotected + all_but(culprits, tried),
        keys,
        unprotected + all_but(others, tried),
      )
    }

    prove if at >= unprotected.size {
      count_series(keys, others) <= count_series(keys, unprotected + others)
    } by {
      removing_only_merges(keys, others, keys, unprotected + others)
    }

    prove every tried in ranked {
      count_series(keys, all_but(culprits, tried)) <= count_series(keys, all_but(others, tried))
    } by {
      removing_only_merges(keys, all_but(culprits, tried), keys, all_but(others, tried))
    }

    if series.size_without(others) <= allowance { culprits = others }
  }

  culprits
}

// The labels that a fold removes. They're in order of rank, as EXPLAIN lists them.
pub fn choose_removals(
  series: SeriesSet,
  ranked: [Text],
  protected: Set<Text>,
  allowance: Allowance,
) -> List<Text> {
  proved require series.only_uses(ranked) and series.counts.size > allowance

  spec keys = series.counts.keys()
  claim count_series(keys, result) <= allowance
  claim every name in result { count_series(keys, all_but(result, name)) > allowance }

  // If the highest ranked label that isn't protected is enough, it goes alone.
  spec highest = ranked.filter(name => not protected.has(name)).first_items(1)
  claim if count_series(keys, highest) <= allowance {
    every name: Text { result.has(name) == highest.has(name) }
  }

  // **Protection.** If the protected labels fit by themselves, they're all kept.
  claim count_kept(keys, protected) > allowance or every name in result { not protected.has(name) }

  unprotected = ranked.filter(name => not protected.has(name))
  culprits =
    choose_culprits(series, unprotected, ranked.filter(name => protected.has(name)), allowance)
  by_rank = ranked.filter(name => culprits.has(name))

  proof series.count_unchanged()
  proof removing_only_merges(keys, by_rank, keys, culprits)
  prove every name in by_rank { count_series(keys, all_but(by_rank, name)) > allowance } by {
    removing_only_merges(keys, all_but(culprits, name), keys, all_but(by_rank, name))
  }

  prove every name in by_rank {
    not protected.has(name) or count_kept(keys, protected) > allowance
  } by {
    keeping_fewer_only_merges(keys, unprotected + all_but(culprits, name), protected)
  }

  by_rank
}

// Protection makes no difference to a fold whose series have no protected label.
pub proof fn unsent_names_change_no_fold(
  series: SeriesSet,
  ranked: [Text],
  protected: Set<Text>,
  allowance: Allowance,
) {
  require series.only_uses(ranked) and series.counts.size > allowance
  require every name in ranked { not protected.has(name) }
  claim choose_removals(series, ranked, protected, allowance)
    == choose_removals(series, ranked, Set(), allowance)
}
