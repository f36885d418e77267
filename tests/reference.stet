// The reference version of a frame's payload, which is slow and written to be read: one count at a
// time, with every bucket and every belief stored. The package has to agree with it byte for byte.
// They share no code, since one slip would then change both.
//
// One function, `Model.code`, serves both ends. It's given the values when it writes, and ignores
// them when it reads.

const points = 1 << 32

pub data Malformed {}

// The writer appends to `bytes`. The reader has them all, and has reached `at`.
type Coder {
  is_reading: Bool,
  bytes: List<u8> = [],
  at: Size = 0,
  // For the reader, this is how far the input is above the writer's.
  low: u64 = 0,
  range: u64 = u64.max_value(),
}

// Codes a symbol from 0 to `last`. Each owns the points from its edge up to the next one's.
fn Coder.symbol(edit self, given: Int, last: Int, edge: fn(Int) -> Int) -> Int {
  unit = @range >> 32
  var symbol = given
  if @is_reading {
    if @at > @bytes.size + 7 or @low / unit >= points { fail Malformed {} }
    var above = last + 1
    symbol = 0
    while above - symbol > 1 {
      middle = (symbol + above) / 2
      if @low / unit < u64(edge(middle)) { above = middle } else { symbol = middle }
    }
  }

  start = edge(symbol)
  end = if symbol == last { points } else { edge(symbol + 1) }
  if @is_reading { @low -= unit * u64(start) } else { @raise(unit * u64(start)) }
  @range = unit * u64(end - start)
  while @range < 1 << 56 {
    @shift()
    @range <<= 8
  }

  symbol
}

fn Coder.raise(edit self, amount: u64) {
  @low = @low +% amount
  if @low >= amount { return }
  for edit byte in reverse @bytes {
    byte = byte +% 1
    if byte != 0 { return }
  }
}

fn Coder.shift(edit self) {
  if @is_reading {
    @low = (@low <<% 8) | u64(@bytes.get(@at) else 0)
    @at += 1
  } else {
    @bytes.push(u8(@low >> 56))
    @low = @low <<% 8
  }
}

fn Coder.bits(edit self, given: Int, count: Int) -> Int {
  var value = 0
  for place in reverse 0..count {
    value = 2 * value + @symbol((given >> place) & 1, 1, bit => bit * points / 2)
  }

  value
}

fn Coder.choice(edit self, given: Int, edit weights: [Int]) -> Int {
  choice = @symbol(given, weights.size - 1, at => weights[..at].sum() << 16)
  freed = weights.sum(weight => weight / 32)
  for edit weight in weights { weight -= weight / 32 }
  weights[choice] += freed
  choice
}

fn Coder.count(edit self, given: Int, mean: F32, variance: F32, limit: Int) -> Int {
  if limit >= 1 << 21 {
    shift = u64(limit >> 21).bit_width()
    scale = F32(1 << shift)
    coarse_mean = (mean + 0.5) / scale - 0.5

    // allow(may-not-terminate): the coarser limit is below 2^21.
    high = @count(given >> shift, coarse_mean, variance / (scale * scale), limit >> shift)
    count = (high << shift) + @bits(given, shift)
    if count > limit { fail Malformed {} }
    return count
  }

  stride = F32(32 << 32) / (variance + 0.04).sqrt()
  origin = (512 << 32) - ((mean + 0.5) * stride).to_int_clamped(0, 1 << 61)
  slice = (1 << 21) >> u64(limit).bit_width()
  @symbol(given, limit, count => {
    if count == 0 { return 0 }
    position = (origin + count * stride.to_int_clamped(0, 1 << 40)).clamp(0, (1024 << 32) - 1)
    step = position >> 32
    rise = (areas[step + 1] - areas[step]) * ((position >> 16) & 0xffff)
    areas[step] + (rise >> 16) + count * slice
  })
}

const areas: List<Int> = table_areas()

fn table_areas() -> List<Int> {
  narrow = running_shares(64.0, 5)
  wide = running_shares(8.0, 1)
  all = points - (1 << 21)
  List.filled_by(
    1025,
    at => ((0.99 * narrow[at] + 0.01 * wide[at]) * F64(all)).to_int_clamped(0, all),
  )
}

fn running_shares(width: F64, squarings: Int) -> List<F64> {
  var sums: List<F64> = [0.0]
  for step in 0..1024 {
    z = (F64(step - 512) + 0.5) / 32.0
    var height = 1.0 / (1.0 + z * z / width)
    for _ in 0..squarings { height *= height }
    sums.push(sums[step] + height)
  }

  sums.map(before => before / sums[1024])
}

data Belief { share: F32 = 0.5, doubt: F32 = 0.5, wobble: F32 = 0.001 }

fn Belief.inflation(self, total: F32) -> F32 { 1.0 + (total - 1.0) * (@doubt + @wobble) }

fn Belief.variance(self, total: F32) -> F32 { total * @share * (1.0 - @share) * @inflation(total) }

fn Belief.after(self, total: F32, lower: F32) -> Belief {
  miss = lower - total * @share
  surprise = min(miss * miss / (@variance(total) + 0.04), 4.5)
  weight = 1.0 / @inflation(total)
  gain = @doubt * weight
  doubt = @doubt * (1.0 - gain * total) * (1.001 + 0.003 * surprise * surprise) + 0.004 * @wobble
  blame = (total - 1.0) * @wobble * weight
  least: F32 = 1.0 / 1_048_576.0
  Belief {
    share: (@share + gain * miss).clamp(least, 1.0 - least),
    doubt: min(doubt, 0.4),
    wobble: (@wobble * (1.0 + 0.12 * (surprise - 1.0) * blame)).clamp(1e-7, 0.5),
  }
}

fn Belief.cost(self, total: F32, lower: F32) -> F32 {
  variance = @variance(total) + 0.125
  miss = lower - total * @share
  0.5 * rough_log2(variance) + 8.5 * rough_log2(1.0 + miss * miss / variance / 16.0)
}

fn rough_log2(x: F32) -> F32 {
  bits = i32.wrap(x.bits())
  fraction = F32(bits & 0x7f_ffff) / F32(1 << 23)
  F32((bits >> 23) - 127) + fraction * (1.346 - 0.346 * fraction)
}

// Visits each occupied range of two or more buckets, level by level, and returns the counts.
fn walk(size: Size, total: Int, lower_of: fn(Int, Int, Int) -> Int fails Malformed) -> List<Int> {
  var counts = List.filled(size, 0), queue = Deque<(Int, Int, Int)>()
  queue.push_back((0, size, total))
  while queue.pop_front() is some((start, end, held)) {
    if held == 0 { continue }
    if end - start == 1 {
      counts[start] = held
      continue
    }

    middle = (start + end) / 2
    lower = lower_of(start, middle, held)
    queue.push_back((start, middle, lower))
    queue.push_back((middle, end, held - lower))
  }

  counts
}

pub type Model {
  size: Size,
  level: F32 = 0.0,
  burstiness: F32 = 1.0,
  // From the latest used to the blank one.
  shapes: List<List<Belief>>,
  rank_weights: [Int; 8] = [32_768, 16_384, 8192, 4096, 2048, 1024, 512, 512],
  flag_weights: [Int; 2] = [32_768, 32_768],
  // Only a timed stream uses these.
  skip_weights: [Int; 2] = [32_768, 32_768],
  last_offset: Int = -1,
}

pub fn Model.new(size: Size) -> Model {
  Model { size, shapes: List.filled(8, List.filled(size, Belief {})) }
}

// Returns the payload of a frame that has these histograms.
pub fn Model.write(edit self, histograms: [List<Int>]) -> List<u8> {
  var coder = Coder { is_reading: false }
  for at, counts in histograms {
    _ = @code(edit coder, counts)
    _ = coder.choice(Int(at == histograms.size - 1), edit @flag_weights)
  }

  coder.raise((1 << 56) - 1)
  coder.shift()
  coder.bytes
}

// The same for a timed stream, in which each period has a new Model.
pub fn Model.write_timed(edit self, period: Int, histograms: [(Int, List<Int>)]) -> List<u8> {
  var coder = Coder { is_reading: false }
  for at, (second, counts) in histograms {
    offset = second % period
    if coder.choice(Int(offset != @last_offset + 1), edit @skip_weights) == 1 {
      _ = coder.bits(offset, u64(period - 1).bit_width())
    }

    @last_offset = offset
    _ = @code(edit coder, counts)
    _ = coder.choice(Int(at == histograms.size - 1), edit @flag_weights)
  }

  coder.raise((1 << 56) - 1)
  coder.shift()
  coder.bytes
}

// Returns what a reader's limit would count, if the next frame had these histograms.
pub fn Model.frame_size(self, histograms: [List<Int>]) -> Int {
  var trial = copy self
  trial.write(histograms).size
}

// In a timed frame, 0xfe and 0xff take two bytes each.
pub fn Model.timed_frame_size(self, period: Int, histograms: [(Int, List<Int>)]) -> Int {
  var trial = copy self
  trial.write_timed(period, histograms).sum(byte => if byte is 0xfe | 0xff { 2 } else { 1 })
}

// Returns how many histograms the next frame has under a limit, by writing it again with each.
pub fn Model.frame_length(self, histograms: [List<Int>], limit: Int) -> Size {
  for length in 1..histograms.size {
    if @frame_size(histograms[..length + 1]) > limit { return length }
  }

  histograms.size
}

// The same for some of a period's histograms.
pub fn Model.timed_frame_length(
  self,
  period: Int,
  histograms: [(Int, List<Int>)],
  limit: Int,
) -> Size {
  for length in 1..histograms.size {
    if @timed_frame_size(period, histograms[..length + 1]) > limit { return length }
  }

  histograms.size
}

// Adds a payload's histograms to `found`, but stops if that has `limit` of them.
pub fn Model.read(edit self, payload: [u8], limit: Size, edit found: List<List<Int>>) {
  var coder = Coder { is_reading: true, bytes: payload }
  for _ in 0..8 { coder.shift() }
  while found.size < limit {
    counts = @code(edit coder, List.filled(@size, 0))
    is_last = coder.choice(0, edit @flag_weights) == 1
    if is_last and coder.at != payload.size + 7 { fail Malformed {} }
    found.push(counts)
    if is_last { return }
  }
}

fn Model.code(edit self, edit coder: Coder, given: [Int]) -> List<Int> {
  total = @code_total(edit coder, given.sum())
  if total == 0 { return List.filled(@size, 0) }
  rank = coder.choice(if coder.is_reading { 0 } else { @cheapest(given) }, edit @rank_weights)
  var shape = @shapes.remove(rank)
  if rank == 7 { @shapes[6].fill(Belief {}) }
  counts = walk(@size, total, (start, middle, held) => {
    belief = shape[middle]
    known = given[start..middle].sum()
    lower = if held == 1 {
      edge = ((1.0 - belief.share) * F32(points)).to_int_clamped(1, points - 1)
      coder.symbol(known, 1, count => count * edge)
    } else {
      mean = F32(held) * belief.share + 0.25 * (belief.share - 0.5)
      coder.count(known, mean, belief.variance(F32(held)), held)
    }

    shape[middle] = belief.after(F32(held), F32(lower))
    lower
  })

  @shapes.insert(0, shape)
  counts
}

fn Model.code_total(edit self, edit coder: Coder, given: Int) -> Int {
  variance = @burstiness * (@level + 0.25)
  limit = (4.0 * @level + 64.0).to_int_clamped(0)
  var total = coder.count(min(given, limit), @level, variance, limit)
  if total == limit {
    total = coder.bits(given, coder.bits(u64(given).bit_width(), 6))
  }

  miss = F32(total) - @level
  surprise = miss * miss / variance
  gain: F32 = if surprise > 25.0 { 1.0 } else { (1.0 - 1.0 / @burstiness).clamp(0.125, 0.75) }
  @level += gain * miss
  burstiness = @burstiness * (1.0 + (min(surprise, 9.0) - 1.0) / 32.0)
  @burstiness = burstiness.clamp(0.004 / (@level + 0.25), 1e18)
  total
}

fn Model.cheapest(self, counts: [Int]) -> Int {
  var bits = [F32(0); 8]
  _ = walk(@size, counts.sum(), (start, middle, held) => {
    lower = counts[start..middle].sum()
    for rank, shape in @shapes { bits[rank] += shape[middle].cost(F32(held), F32(lower)) }
    lower
  })

  costs = List.filled_by(8, rank => {
    (256.0 * (bits[rank] - rough_log2(F32(@rank_weights[rank])))).to_int_clamped()
  })

  costs.find_min_by(cost => cost) else panic("there are eight")
}
