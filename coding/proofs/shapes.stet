// How the batches stand for a histogram's splits, and the lemmas behind shapes.stet's claims.

part of shapes

// How many lanes of the batch at a position are in use, when there are `count` splits.
spec fn lanes_in_use(at: Int, count: Int) -> LaneCount {
  (count - lane_count * at).clamp(0, lane_count)
}

spec fn has_split(batch: Batch, lane: Lane, split: Range, store: Store) -> Bool {
  identical(batch.totals[lane], F32(split.total))
    and identical(batch.lowers[lane], F32(split.lower))
    and 0 <= split.node < store.node_count()
    and batch.slots[lane] == store.slot(split.node)
    and batch.slots[lane] != 0
}

// Whether the batches begin with the last `count` splits, and the first shape's beliefs about them.
spec fn have_last(batches: [Batch], count: Int, splits: [Range], store: Store) -> Bool {
  0 <= count <= min(splits.size, lane_count * batches.size) and every at, batch in batches {
    every lane in 0..lanes_in_use(at, count) {
      split = splits[splits.size - 1 - lane_count * at - lane]
      has_split(batch, lane, split, store)
        and identical(batch.beliefs.get(lane), store.belief_of(0, split.node))
    }
  }
}

spec fn has_splits(batch: Batch, at: Int, splits: [Range], store: Store) -> Bool {
  at >= 0 and batch.size == lanes_in_use(at, splits.size) and every lane in 0..batch.size {
    has_split(batch, lane, splits[splits.size - 1 - lane_count * at - lane], store)
  }
}

// Whether these are a rank's beliefs about the splits of the batch at a position.
spec fn has_beliefs(beliefs: Beliefs, at: Int, splits: [Range], store: Store, rank: Int) -> Bool {
  at >= 0 and every lane in 0..lanes_in_use(at, splits.size) {
    identical(
      beliefs.get(lane),
      store.belief_of(rank, splits[splits.size - 1 - lane_count * at - lane].node),
    )
  }
}

spec fn are_batches(batches: [Batch], splits: [Range], store: Store) -> Bool {
  splits.size < 1 << 16
    and batches.size == (splits.size + lane_count - 1) / lane_count
    and every split in splits { 0 <= split.node < store.node_count() }
    and every at, batch in batches {
      has_splits(batch, at, splits, store) and has_beliefs(batch.beliefs, at, splits, store, 0)
    }
}

proof fn same_beliefs(a: Store, a_rank: Int, b: Store, b_rank: Int, splits: [Range]) {
  require every split in splits {
    identical(a.belief_of(a_rank, split.node), b.belief_of(b_rank, split.node))
  }

  claim identical(beliefs_about(a, a_rank, splits), beliefs_about(b, b_rank, splits))
}

proof fn a_batch_has_its_symbols(batch: Batch, at: Int, splits: [Range], store: Store) {
  require has_splits(batch, at, splits, store), has_beliefs(batch.beliefs, at, splits, store, 0)
  require every split in splits {
    1 <= split.total < bell.small_limit and split.lower <= split.total
  }

  spec symbols = intervals_of(splits, beliefs_about(store, 0, splits))
  spec to = splits.size - lane_count * at

  claim every lane in 0..batch.size { batch.interval(lane) == symbols[to - 1 - lane] }
  claim every number, (start, width) in symbols { is_symbol(start, width) } by {
    split = splits[number]
    belief.every_split_has_room(store.belief_of(0, split.node), split.total, split.lower)
  }
}

proof fn same_costs(a: Store, a_rank: Int, b: Store, b_rank: Int, splits: [Range]) {
  require every split in splits {
    identical(a.belief_of(a_rank, split.node), b.belief_of(b_rank, split.node))
  }

  claim identical(costs_with(a, a_rank, splits), costs_with(b, b_rank, splits))
}

proof fn blank_ranks_cost_the_same(store: Store, splits: [Range]) {
  claim every rank in store.learned_count..rank_count {
    identical(costs_with(store, rank, splits), costs_with(store, max_learned, splits))
  }
}

// Giving nodes their slots changes no estimate.
proof fn same_choice(now: Shapes, before: Shapes, chosen: Rank, splits: [Range]) {
  require now.store.is_like(before.store), now.rank_odds == before.rank_odds
  require every split in splits { 0 <= split.node < now.store.node_count() }
  require now.is_cheapest(chosen, splits)

  claim before.is_cheapest(chosen, splits)

  prove every rank in 0..rank_count {
    now.estimate(rank, splits) == before.estimate(rank, splits)
  } by {
    same_costs(now.store, rank, before.store, rank, splits)
  }
}

proof fn costs_are_in_range(store: Store, rank: Int, splits: [Range]) {
  require splits.size < 1 << 16

  claim are_costs(costs_with(store, rank, splits))
}

proof fn a_batch_has_its_costs(
  batch: Batch,
  beliefs: Beliefs,
  at: Int,
  splits: [Range],
  store: Store,
  rank: Int,
) {
  require has_splits(batch, at, splits, store), has_beliefs(beliefs, at, splits, store, rank)

  claim is_row(batch.costs(beliefs), costs_with(store, rank, splits), at)
}

// Rounding never puts two numbers the wrong way up, so a gap between their bounds decides it.
proof fn clear_gap_is_kept(
  first: sums.SumRange,
  first_bits: F32,
  first_discount: F32,
  other_least: F32,
  other_bits: F32,
  other_discount: F32,
) {
  require first.has(first_bits), -1e10 <= other_least <= other_bits <= 1e10
  require first_discount.abs() <= 400.0, other_discount.abs() <= 400.0

  claim other_least - other_discount <= first.most - first_discount
    or to_cost(first_bits - first_discount) <= to_cost(other_bits - other_discount)

  if other_least - other_discount > first.most - first_discount {
    costs_keep_their_order(first_bits - first_discount, other_bits - other_discount)
  }
}

proof fn costs_keep_their_order(a: F32, b: F32) {
  require -1e11 <= a <= b <= 1e11

  claim to_cost(a) <= to_cost(b)
}
