// The round trip of splitting and joining, and what holds at each step of `join`.

part of tree

pub data WrongSplit {}

// Joining a histogram's splits gives it back, and each question is about the split that answers it.
pub fn joins_what_was_split(histogram: Histogram) -> Bool fails WrongSplit {
  require histogram.total > 0

  claim never panics
  claim terminates
  claim succeeds and result

  splits = splits_of(histogram)
  joined = join(histogram.bucket_count, histogram.total, (done, span, _) => {
    split = splits.get(done) else fail WrongSplit {}
    if split.node != span.node or split.total != span.total or split.lower > span.total {
      fail WrongSplit {}
    }

    split.lower
  }, proof_only(histogram))

  prove was_told(splits_from(histogram, 1))
  joined == histogram
}

spec fn is_span(span: Span, bucket_count: BucketCount) -> Bool {
  1 <= span.node < node_count(bucket_count)
    and span.total > 0
    and bounds_of(bucket_count, span.node) == Bounds { start: span.first, end: span.last + 1 }
}

spec fn are_rising(spans: [Span]) -> Bool {
  every later in 0..spans.size {
    every earlier in 0..later { spans[earlier].node < spans[later].node }
  }
}

// Whatever the answers were, the spans that are waiting are less than a level's worth, and share
// the total among them.
spec fn are_waiting(spans: [Span], bucket_count: BucketCount, total: Int) -> Bool {
  opaque

  spans.size > 0
    and spans.sum(span => span.total) == total
    and every span in spans {
      is_span(span, bucket_count) and span.node < 2 * spans[0].node
    }
    and are_rising(spans)
}

// Whether these are occupied nodes with their totals, and none is left out before `end`.
spec fn is_rising_run(sent: Histogram, spans: [Span], end: Int) -> Bool {
  every at, span in spans {
    span.total == requests_in(sent, span.node)
      and are_empty(sent, span.node + 1, spans.get(at + 1)?.node else end)
  }
}

// Whether these are the spans that are waiting after the first `done` of a histogram's splits.
spec fn are_from(sent: Histogram, spans: [Span], done: Int) -> Bool {
  opaque

  spans.size > 0
    and spans[0].node >= 1
    and is_rising_run(sent, spans, 2 * spans[0].node)
    and done + splits_from(sent, spans[0].node).size == splits_from(sent, 1).size
}

proof fn the_root_is_waiting(
  spans: [Span],
  bucket_count: BucketCount,
  total: Count,
  sent: Histogram,
) {
  require total > 0, spans == [Span { total, node: 1, first: 0, last: u16(bucket_count - 1) }]

  claim are_waiting(spans, bucket_count, total)
  claim sent.total != total or are_from(sent, spans, 0)
}

proof fn rising_spans_are_few(spans: [Span]) {
  require are_rising(spans), spans.size > 0

  claim spans.size <= spans[spans.size - 1].node + 1

  if spans.size > 1 { rising_spans_are_few(spans[..spans.size - 1]) }
}

spec fn can_be_cut(span: Span) -> Bool {
  span.total > 0 and span.first < span.last and span.node < 1 << 15
}

spec fn is_split_of(sent: Histogram, split: Range, span: Span) -> Bool {
  split == Range { total: span.total, lower: requests_in(sent, 2 * span.node), node: span.node }
}

proof fn the_first_is_a_split(
  spans: [Span],
  bucket_count: BucketCount,
  total: Count,
  sent: Histogram,
  done: Int,
) {
  require are_waiting(spans, bucket_count, total),
    spans.size > 0,
    spans[0].node < first_cell(bucket_count)

  spec splits = splits_from(sent, 1)

  claim spans.size <= 1 << 16 and can_be_cut(spans[0])
  claim every span in spans { span.node >= 1 and span.total > 0 }
  claim if sent.bucket_count == bucket_count and are_from(sent, spans, done) {
    0 <= done < splits.size
      and is_split_of(sent, splits[done], spans[0])
      and splits[done].lower <= spans[0].total
  }

  rising_spans_are_few(spans)
  ranges_above_cells_have_halves(bucket_count, spans[0].node)
  later_splits_are_the_last(sent, spans[0].node)
}

spec fn halves_of(span: Span, lower: Count) -> List<Span> {
  require can_be_cut(span), lower <= span.total

  middle = u16((span.first + span.last + 1) / 2)
  low = Span { total: lower, node: 2 * span.node, first: span.first, last: middle - 1 }
  high = Span { total: span.total - lower, node: 2 * span.node + 1, first: middle, last: span.last }
  if lower == 0 { [high] } else if lower == span.total { [low] } else { [low, high] }
}

proof fn cutting_the_first(
  spans: [Span],
  lower: Count,
  bucket_count: BucketCount,
  total: Count,
  sent: Histogram,
  done: Int,
) {
  require are_waiting(spans, bucket_count, total),
    spans.size > 0,
    spans[0].node < first_cell(bucket_count)
  require can_be_cut(spans[0]), lower <= spans[0].total

  spec after = spans[1..] + halves_of(spans[0], lower)

  claim are_waiting(after, bucket_count, total)
    and spans[0].node < after[0].node < node_count(bucket_count)
  claim if sent.bucket_count == bucket_count
      and are_from(sent, spans, done)
      and lower == requests_in(sent, 2 * spans[0].node) {
    are_from(sent, after, done + 1)
  }

  node = spans[0].node
  unfold are_waiting(spans, bucket_count, total)
  halves_meet(bucket_count, node)
  prove every span in halves_of(spans[0], lower) { is_span(span, bucket_count) }
  prove are_rising(after)
  prove node < after[0].node
  unfold are_waiting(after, bucket_count, total)
  if sent.bucket_count == bucket_count
      and are_from(sent, spans, done)
      and lower == requests_in(sent, 2 * node) {
    unfold are_from(sent, spans, done)
    halves_add_up(sent, node)
    prove are_empty(sent, node + 1, after[0].node)
    empty_with_their_halves(sent, node + 1, after[0].node)
    empty_nodes_have_no_splits(sent, node + 1, after[0].node)
    unfold splits_from(sent, node)
    prove is_rising_run(sent, after, 2 * after[0].node)
    unfold are_from(sent, after, done + 1)
  }
}

spec fn is_pair(cell: Span) -> Bool { cell.first != cell.last }

// Whether these are occupied cells, in the order of their buckets.
spec fn are_cells(cells: [Span], bucket_count: Int) -> Bool {
  cells.size <= 1 << 16
    and every cell in cells {
      cell.total > 0 and cell.first <= cell.last <= cell.first + 1 and cell.last < bucket_count
    }
    and every at in 1..cells.size { cells[at - 1].last < cells[at].first }
}

spec fn are_splits_of(sent: Histogram, splits: [Range], pairs: [Span]) -> Bool {
  splits.size == pairs.size and every at, pair in pairs { is_split_of(sent, splits[at], pair) }
}

proof fn pairs_are_splits(sent: Histogram, cells: [Span], end: Int) {
  require cells.size > 0, are_rising(cells), end >= node_count(sent.bucket_count)
  require every cell in cells { is_span(cell, sent.bucket_count) and cell.first <= cell.last }
  require is_rising_run(sent, cells, end)
  decreases cells.size

  claim are_splits_of(sent, splits_from(sent, cells[0].node), cells.filter(is_pair))

  next = cells.get(1)?.node else end
  if cells.size > 1 { pairs_are_splits(sent, cells[1..], end) }

  empty_nodes_have_no_splits(sent, cells[0].node + 1, next)
  prove cells == [cells[0]] + cells[1..]
}

proof fn the_pairs_are_the_last_splits(
  cells: [Span],
  bucket_count: BucketCount,
  total: Count,
  sent: Histogram,
  done: Int,
) {
  require are_waiting(cells, bucket_count, total),
    cells.size > 0,
    cells[0].node >= first_cell(bucket_count)

  spec splits = splits_from(sent, 1)
  spec pairs = cells.filter(is_pair)

  claim are_cells(cells, bucket_count) and cells.sum(cell => cell.total) == total
  claim every cell in cells { is_span(cell, bucket_count) }
  claim every pair in pairs { pair.total > 0 and 1 <= pair.node < node_count(bucket_count) }
  claim if sent.bucket_count == bucket_count and are_from(sent, cells, done) {
    done >= 0 and done + pairs.size == splits.size and every at, pair in pairs {
      is_split_of(sent, splits[done + at], pair) and splits[done + at].lower <= pair.total
    }
  }

  rising_spans_are_few(cells)
  prove every cell in cells { cell.first <= cell.last <= cell.first + 1 } by {
    cells_have_one_or_two(bucket_count, cell.node)
  }

  prove every at in 1..cells.size { cells[at - 1].last < cells[at].first } by {
    cells_are_in_order(bucket_count, cells[at - 1].node, cells[at].node)
  }

  if sent.bucket_count == bucket_count and are_from(sent, cells, done) {
    pairs_are_splits(sent, cells, 2 * cells[0].node)
    later_splits_are_the_last(sent, cells[0].node)
    splits_are_sound(sent, 1)
  }
}

// Whether there's a count for each pair's lower bucket, and a spare one after those.
spec fn have_lowers(pairs: [Span], cells: [Span]) -> Bool {
  wanted = cells.filter(is_pair)
  wanted.size < pairs.size and every at in 0..wanted.size { pairs[at].total <= wanted[at].total }
}

// The count in the first bucket of the last of some cells, or 0 if that's its only one.
spec fn last_lower(cells: [Span], pairs: [Span]) -> Count {
  require cells.size > 0

  if not is_pair(cells[cells.size - 1]) { return 0 }
  pairs.get(cells[..cells.size - 1].filter(is_pair).size)?.total else 0
}

spec fn entries_in(cell: Span, lower: Count) -> List<Entry> {
  low = if lower > 0 { [Entry { bucket: cell.first, count: lower }] } else { [] }
  low
    + if lower < cell.total { [Entry { bucket: cell.last, count: cell.total - lower }] } else { [] }
}

spec fn entries_for(cells: [Span], pairs: [Span]) -> List<Entry> {
  opaque

  cell = cells.last() else return []
  entries_for(cells[..cells.size - 1], pairs) + entries_in(cell, last_lower(cells, pairs))
}

proof fn one_more_cell(cells: [Span], pairs: [Span], at: Int) {
  require 0 <= at < cells.size, have_lowers(pairs, cells)

  spec pair = cells[..at].filter(is_pair).size
  spec lower = if is_pair(cells[at]) and pair < pairs.size { pairs[pair].total } else { 0 }

  claim pair < pairs.size and lower <= cells[at].total
  claim cells[..at + 1].filter(is_pair).size == pair + Int(is_pair(cells[at]))
  claim not is_pair(cells[at]) or cells.filter(is_pair).get(pair) == cells[at]
  claim entries_for(cells[..at + 1], pairs)
    == entries_for(cells[..at], pairs) + entries_in(cells[at], lower)
}

proof fn cells_give_entries(cells: [Span], pairs: [Span], bucket_count: Int, count: Int) {
  require 0 <= count <= cells.size, are_cells(cells, bucket_count), have_lowers(pairs, cells)
  decreases count

  claim are_entries(
    entries_for(cells[..count], pairs),
    cells[..count].sum(cell => cell.total),
    if count == 0 { 0 } else { cells[count - 1].last + 1 },
  )

  if count == 0 {
    unfold entries_for(cells[..count], pairs)
  } else {
    cells_give_entries(cells, pairs, bucket_count, count - 1)
    one_more_cell(cells, pairs, count - 1)
  }
}

// Whether each entry has the count that its bucket has among some others.
spec fn agree_with(entries: [Entry], others: [Entry]) -> Bool {
  every entry in entries {
    entry.count == sum_between(others, entry.bucket, entry.bucket + 1)
  }
}

proof fn cells_agree(sent: Histogram, cells: [Span], pairs: [Span], count: Int) {
  spec wanted = cells.filter(is_pair)

  require 0 <= count <= cells.size, are_cells(cells, sent.bucket_count), have_lowers(pairs, cells)
  require every cell in cells {
    is_span(cell, sent.bucket_count) and cell.total == requests_in(sent, cell.node)
  }

  require every at, pair in wanted { pairs[at].total == requests_in(sent, 2 * pair.node) }
  decreases count

  claim agree_with(entries_for(cells[..count], pairs), sent.entries)

  if count == 0 {} else {
    node = cells[count - 1].node
    cells_agree(sent, cells, pairs, count - 1)
    one_more_cell(cells, pairs, count - 1)
    halves_add_up(sent, node)
  }
}

// Entries that agree with others have no more requests than those, and as many only if they're the
// same.
proof fn agreeing_entries(entries: [Entry], others: [Entry], end: Int) {
  spec total = entries.sum(entry => entry.count)
  spec most = others.sum(entry => entry.count)

  require are_entries(entries, total, end),
    are_entries(others, most, end),
    agree_with(entries, others)
  decreases others.size

  claim total < most or entries == others

  if entries.last() is some(entry) {
    if others.last() is some(other) {
      rest = others[..others.size - 1]

      if entry.bucket > other.bucket {} else if entry.bucket == other.bucket {
        agreeing_entries(entries[..entries.size - 1], rest, end)
      } else {
        agreeing_entries(entries, rest, end)
      }
    }
  }
}

proof fn the_cells_give_it_back(
  joined: Histogram,
  sent: Histogram,
  cells: [Span],
  pairs: [Span],
  done: Int,
) {
  spec wanted = cells.filter(is_pair)

  require joined.bucket_count == sent.bucket_count, joined.total == sent.total
  require are_from(sent, cells, done),
    are_cells(cells, sent.bucket_count),
    have_lowers(pairs, cells)
  require every cell in cells { is_span(cell, sent.bucket_count) }
  require every at, pair in wanted { pairs[at].total == requests_in(sent, 2 * pair.node) }
  require joined.entries == entries_for(cells, pairs)

  claim joined == sent

  cells_agree(sent, cells, pairs, cells.size)
  agreeing_entries(joined.entries, sent.entries, sent.bucket_count)
}
