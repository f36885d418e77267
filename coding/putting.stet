// Puts a histogram's splits into batches, and writes them with the first shape.

part of shapes

// What the shape at a rank believes about each of some splits.
spec fn beliefs_about(store: Store, rank: Int, splits: [Range]) -> List<Belief> {
  opaque

  claim result.size == splits.size
  claim every at, split in splits { identical(result[at], store.belief_of(rank, split.node)) }

  splits.map(split => store.belief_of(rank, split.node))
}

// The symbols that name a rank, and code each of a histogram's splits with its shape.
pub spec fn Shapes.symbols_with(self, rank: Rank, histogram: Histogram) -> List<Interval> {
  splits = splits_from(histogram, 1)
  beliefs = beliefs_about(@store, rank, splits)
  name = @rank_odds.symbol_of(rank)
  if histogram.total < bell.small_limit {
    [name] + intervals_of(splits, beliefs)
  } else {
    [name] + single_symbols(splits, beliefs)
  }
}

spec fn intervals_of(splits: [Range], beliefs: [Belief]) -> List<Interval> {
  opaque

  require beliefs.size == splits.size

  claim result.size == splits.size
  claim every at, split in splits {
    result[at] == beliefs[at].interval(F32(split.total), F32(split.lower))
  }

  split = splits.last() else return []
  last = splits.size - 1
  intervals_of(splits[..last], beliefs[..last])
    + [beliefs[last].interval(F32(split.total), F32(split.lower))]
}

spec fn single_symbols(splits: [Range], beliefs: [Belief]) -> List<Interval> {
  require beliefs.size >= splits.size

  split = splits.last() else return []
  before = single_symbols(splits[..splits.size - 1], beliefs)
  belief = beliefs[splits.size - 1]
  if split.total != 1 {
    return before + bell.symbols_of(belief.forecast(split.total), split.lower)
  }

  edge = belief.lone_edge()
  before + [if split.lower == 0 { symbol(0, edge) } else { symbol(edge, point_count) }]
}

// Returns a histogram's splits from the last to the first, with the first shape's beliefs. A range
// that isn't a split is stored too, and then overwritten.
inline fn Shapes.batches_of(edit self, histogram: Histogram) -> List<Batch> {
  proved require histogram.bucket_count == @bucket_count

  spec splits = splits_from(histogram, 1)

  claim never panics
  claim terminates
  claim before Batch.set(total: count) { count > 0 }
  claim @bucket_count == old @bucket_count and @rank_odds == old @rank_odds
  claim if (old self).is_tidy() {
    @is_tidy() and @store.is_like(old @store) and are_batches(result, splits, @store)
  }

  proof tree.splits_are_sound(histogram, 1)
  var batches = List.filled(2 + histogram.entries.size / 12, Batch {})
  all: ProofOnly<List<Range>> = proof_only(splits)
  size = tree.visit_backward(histogram, (done, range) => {
    invariant @bucket_count == old @bucket_count and @rank_odds == old @rank_odds
    invariant @store.node_count() == tree.node_count(@bucket_count)
    invariant 0 <= done <= lane_count * batches.size
    invariant if (old self).is_tidy() {
      @is_tidy() and @store.is_like(old @store) and have_last(batches, done, splits, @store)
    }

    add_range(edit @store, edit batches, done, range, all)
  })

  batches.truncate(size.ceil_div(lane_count))
  spec filled = batches
  for at, edit batch in batches {
    invariant batches.size == filled.size and every other in 0..batches.size {
      identical(
        batches[other],
        if other < at {
          Batch { ..filled[other], size: lanes_in_use(other, size) }
        } else {
          filled[other]
        },
      )
    }

    batch.size = min(size - at * lane_count, lane_count)
  }

  batches
}

// Stores a range in the lane after the first `done`.
inline fn add_range(
  edit store: Store,
  edit batches: List<Batch>,
  done: Size,
  range: Range,
  splits: ProofOnly<List<Range>>,
) {
  claim store.node_count() == (old store).node_count() and done < lane_count * batches.size
  claim if (old store).is_tidy() { store.is_tidy() and store.is_like(old store) }
  claim if (old store).is_tidy()
      and have_last(old batches, done, splits, old store)
      and (not range.is_split or splits.get(splits.size - 1 - done) == range) {
    have_last(batches, done + Int(range.is_split), splits, store)
  }

  slot = store.slot_of(range.node, range.is_split)
  if done / lane_count >= batches.size { batches.push(Batch {}) }
  edit batch = batches[done / lane_count]
  batch.set(done % lane_count, slot, store.belief(slot), range.total, range.lower)
}

// Promotes a rank, and gives the batches its shape's beliefs.
inline fn bring_to_front(
  edit store: Store,
  rank: Rank,
  edit batches: [Batch],
  splits: ProofOnly<List<Range>>,
) {
  proved require store.is_tidy() and are_batches(batches, splits, store)

  claim never panics
  claim terminates
  claim store.is_tidy()
    and store.learned_count > 0
    and store.node_count() == (old store).node_count()
  claim are_batches(batches, splits, store)
  claim identical(beliefs_about(store, 0, splits), beliefs_about(old store, rank, splits))

  store.promote(rank)
  for at, edit batch in batches {
    invariant every other in 0..batches.size {
      has_splits(batches[other], other, splits, store)
        and (other >= at or has_beliefs(batches[other].beliefs, other, splits, store, 0))
    }

    store.look_up(0, batch.slots[..batch.size], edit batch.beliefs)
  }
}

// Writes a histogram's splits with the first shape, and has that learn from them.
inline fn put_splits(
  edit store: Store,
  edit writer: Writer,
  histogram: Histogram,
  batches: [Batch],
) {
  spec splits = splits_from(histogram, 1)
  spec beliefs = beliefs_about(old store, 0, splits)

  proved require store.is_tidy() and store.learned_count > 0 and are_batches(batches, splits, store)

  claim never panics
  claim terminates
  claim store.is_tidy() and store.node_count() == (old store).node_count()
  claim writer.symbols
    == if histogram.total < bell.small_limit {
      (old writer).symbols + intervals_of(splits, beliefs)
    } else {
      (old writer).symbols + single_symbols(splits, beliefs)
    }

  is_small = histogram.total < bell.small_limit
  if not is_small { put_singly(store, edit writer, histogram) }
  spec first = writer.symbols
  spec symbols = intervals_of(splits, beliefs)
  spec nodes = nodes_of(splits)
  proof tree.splits_are_sound(histogram, 1)
  for at, batch in reverse batches {
    spec done = max(splits.size - lane_count * at, 0)

    invariant store.has_learned_about(old store, nodes[..done])
    invariant writer.symbols == if is_small { first + symbols[..done] } else { first }

    spec to = splits.size - lane_count * at
    spec from = to - batch.size
    spec before = store
    prove has_splits(batch, at, splits, old store)
      and has_beliefs(batch.beliefs, at, splits, old store, 0)
    intervals = batch.intervals()
    store.learn(batch)
    proof learning_more(old store, before, store, batch.slots[..batch.size], nodes, from, to)
    if is_small {
      proof a_batch_has_its_symbols(batch, at, splits, old store)
      prove symbols[..from] + symbols[from..to] == symbols[..to]
      put_batch(edit writer, intervals, batch.size, proof_only(symbols[from..to]))
    }
  }

  proof tree.splits_start_at_the_top(histogram)
  proof learning_from_the_top_is_tidy(old store, store, nodes)
}

// Writes the first `size` lanes' intervals, from the last to the first.
inline fn put_batch(
  edit writer: Writer,
  intervals: Intervals<lane_count>,
  size: LaneCount,
  symbols: ProofOnly<List<Interval>>,
) {
  proved require symbols.size == size
  proved require every at, (start, width) in symbols {
    is_symbol(start, width) and intervals.get(size - 1 - at) == (start, width)
  }

  claim never panics
  claim writer.symbols == (old writer).symbols + symbols

  writer.put_each(size, at => intervals.get(size - 1 - at), symbols)
}

// Writes splits with the first shape, however large their totals are.
fn put_singly(store: Store, edit writer: Writer, histogram: Histogram) {
  spec splits = splits_from(histogram, 1)
  spec beliefs = beliefs_about(store, 0, splits)

  proved require store.is_tidy() and every split in splits { split.node < store.node_count() }

  claim never panics
  claim terminates
  claim writer.symbols == (old writer).symbols + single_symbols(splits, beliefs)

  proof tree.splits_are_sound(histogram, 1)
  for at, split in tree.splits_of(histogram) {
    invariant writer.symbols == (old writer).symbols + single_symbols(splits[..at], beliefs)

    belief = store.belief_about(split.node)
    if split.total == 1 {
      edge = Int(belief.lone_edge())
      if split.lower == 0 { writer.put(0, edge) } else { writer.put(edge, point_count) }
    } else {
      bell.put(edit writer, belief.forecast(split.total), split.lower)
    }
  }
}
