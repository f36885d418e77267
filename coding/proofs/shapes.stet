// How the batches stand for a histogram's splits, and the lemmas behind shapes.stet's claims.

part of shapes

// How many lanes of the batch at a position are in use, when there are `count` splits.
spec fn size_of(at: Int, count: Int) -> LaneCount { (count - lane_count * at).clamp(0, lane_count) }

spec fn has_split(batch: Batch, lane: Lane, split: Range, store: Store) -> Bool {
  identical(batch.totals[lane], F32(split.total))
    and identical(batch.lowers[lane], F32(split.lower))
    and 0 <= split.node < store.node_count()
    and batch.slots[lane] == store.slot(split.node)
    and batch.slots[lane] != 0
}

// Whether the batches begin with the last `count` splits, and the first shape's beliefs about them.
spec fn have_last(batches: [Batch], count: Int, splits: [Range], store: Store) -> Bool {
  0 <= count <= min(splits.size, lane_count * batches.size) and every at, batch in batches {
    every lane in 0..size_of(at, count) {
      split = splits[splits.size - 1 - lane_count * at - lane]
      has_split(batch, lane, split, store)
        and identical(batch.beliefs.get(lane), store.belief_of(0, split.node))
    }
  }
}

spec fn has_splits(batch: Batch, at: Int, splits: [Range], store: Store) -> Bool {
  at >= 0 and batch.size == size_of(at, splits.size) and every lane in 0..batch.size {
    has_split(batch, lane, splits[splits.size - 1 - lane_count * at - lane], store)
  }
}

// Whether these are a rank's beliefs about the splits of the batch at a position.
spec fn has_beliefs(beliefs: Beliefs, at: Int, splits: [Range], store: Store, rank: Int) -> Bool {
  at >= 0 and every lane in 0..size_of(at, splits.size) {
    identical(
      beliefs.get(lane),
      store.belief_of(rank, splits[splits.size - 1 - lane_count * at - lane].node),
    )
  }
}

spec fn are_batches(batches: [Batch], splits: [Range], store: Store) -> Bool {
  splits.size < 1 << 16
    and batches.size == (splits.size + lane_count - 1) / lane_count
    and every split in splits { 0 <= split.node < store.node_count() }
    and every at, batch in batches {
      has_splits(batch, at, splits, store) and has_beliefs(batch.beliefs, at, splits, store, 0)
    }
}

proof fn same_beliefs(a: Store, a_rank: Int, b: Store, b_rank: Int, splits: [Range]) {
  require every split in splits {
    identical(a.belief_of(a_rank, split.node), b.belief_of(b_rank, split.node))
  }

  claim identical(beliefs_about(a, a_rank, splits), beliefs_about(b, b_rank, splits))
}

proof fn a_batch_has_its_symbols(batch: Batch, at: Int, splits: [Range], store: Store) {
  require has_splits(batch, at, splits, store), has_beliefs(batch.beliefs, at, splits, store, 0)
  require every split in splits {
    1 <= split.total < bell.small_limit and split.lower <= split.total
  }

  spec symbols = intervals_of(splits, beliefs_about(store, 0, splits))
  spec to = splits.size - lane_count * at

  claim every lane in 0..batch.size { batch.interval(lane) == symbols[to - 1 - lane] }
  claim every number, (start, width) in symbols { is_symbol(start, width) } by {
    split = splits[number]
    belief.every_split_has_room(store.belief_of(0, split.node), split.total, split.lower)
  }
}
