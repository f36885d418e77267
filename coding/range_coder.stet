// A range coder with 64 bits of state.
//
// Each symbol owns an interval of the points 0..2^32, as wide as the symbol is likely. The output
// is one long fraction that lies inside every interval that was written.
//
// The claims describe both ends by a Window, which is the fractions that the symbols so far allow.
// `reads_what_was_written`, in proofs/range_coder.stet, puts them together.

part proofs/range_coder

pub const point_bits = 32
pub const point_count = 1 << point_bits

pub type Point = Int where 0 <= it < point_count
pub type Edge = Int where 0 <= it <= point_count
pub type BitCount = Int where 0 <= it <= 63

// The bytes aren't something that a RangeWriter wrote.
pub data Invalid {}

// Between symbols the range is at least 2^56, so even a single point has 2^24 values to itself.
const top_byte_shift = 56

// Returns how many bits to shift out, in whole bytes, to bring a range back to at least 2^56.
// Those bits of the range are zeros, so `<<%` loses nothing, and it's quicker than `<<`.
inline fn settled_bits(range: u64) -> Int { range.leading_zeros() & 56 }

// A symbol settles at most four bytes, and a RangeWriter stores eight at once.
pub const max_settled = 4

// A symbol that has at least a 256th of the points settles at most one.
pub fn most_settled(width: u64) -> Int {
  if width >= point_count / 256 { 1 } else { max_settled }
}

// A symbol's first point, and how many points it owns.
pub type Interval = (u64, u64)

pub spec fn is_symbol(start: Int, width: Int) -> Bool {
  start >= 0 and width > 0 and start + width <= point_count
}

// The outputs whose first `size + 7` bytes, as one number, are in low..low + range.
pub spec data Window { low: Int, range: Int, size: Int }

pub spec fn whole_window() -> Window { Window { low: 0, range: u64.max_value(), size: 1 } }

pub spec fn Window.narrowed(self, start: Int, width: Int) -> Window {
  opaque

  unit = @range >> point_bits
  Window { low: @low + unit * start, range: unit * width, size: @size }.settled()
}

pub spec fn Window.after(self, symbols: [Interval]) -> Window {
  (start, width) = symbols.last() else return self
  @after(symbols[..symbols.size - 1]).narrowed(start, width)
}

// The window after a value's bits from..count, the highest first.
pub spec fn Window.after_bits(self, value: Int, count: Int, from: Int) -> Window {
  require from >= 0
  decreases count - from

  if from >= count { return self }
  half = point_count / 2
  @after_bits(value, count, from + 1).narrowed(((value >> from) & 1) * half, half)
}

// The same outputs, with as many more bytes as bring the range back to 2^56.
spec fn Window.settled(self) -> Window {
  if @range >= 1 << 56 { return self }
  if @range >= 1 << 48 {
    return Window { low: @low << 8, range: @range << 8, size: @size + 1 }
  }

  if @range >= 1 << 40 {
    return Window { low: @low << 16, range: @range << 16, size: @size + 2 }
  }

  if @range >= 1 << 32 {
    return Window { low: @low << 24, range: @range << 24, size: @size + 3 }
  }

  Window { low: @low << 32, range: @range << 32, size: @size + 4 }
}

// Whether the window has this output in it. A Reader supplies zeros after the last byte.
pub spec fn Window.has(self, padded: [u8]) -> Bool {
  1 <= @size <= padded.size - padding and @low <= big_endian(padded[..@size + 7]) < @low + @range
}

// The output that a RangeWriter picks from the window, as one number of `size` bytes.
pub spec fn Window.output(self) -> Int { (@low + (1 << 56) - 1) >> 56 }

// The same outputs, with some bytes in front of each.
pub spec fn Window.behind(self, front: [u8]) -> Window {
  opaque

  claim result.size == front.size + @size and result.range == @range
  claim if front.is_empty() { result == self }

  Window {
    low: ((big_endian(front) * pow256(@size - 1)) << 64) + @low,
    range: @range,
    size: front.size + @size,
  }
}

// Whether the window is inside 0..1, and wide enough for any symbol.
pub spec fn Window.is_sound(self) -> Bool {
  @size >= 1 and 1 << 56 <= @range < 1 << 64 and 0 <= @low <= (pow256(@size - 1) << 64) - @range
}

spec fn window_of(bytes: [u8], size: Int, low: u64, range: u64) -> Window {
  require 0 <= size <= bytes.size

  Window { low: (big_endian(bytes[..size]) << 64) + low, range, size }
}

pub type RangeWriter {
  // The output is bytes[1..size]. The first byte is there to take a carry of 0, and those after the
  // output are room to write in.
  bytes: List<u8>,
  pub readonly size: Int where 1 <= it <= 1 << 56 = 1,
  low: u64 = 0,
  range: u64 = u64.max_value(),
}
  claim @size <= @bytes.size and window_of(@bytes, @size, @low, @range).is_sound()

pub spec fn RangeWriter.window(self) -> Window { window_of(@bytes, @size, @low, @range) }

pub fn RangeWriter.new() -> RangeWriter {
  claim result.window() == whole_window()

  RangeWriter { bytes: List.filled(128, u8(0)) }
}

// Writes the symbol that owns the points start..end.
pub inline fn RangeWriter.put(edit self, start: Edge, end: Edge) {
  require start < end

  claim never panics
  claim @window() == (old self).window().narrowed(start, end - start)

  interval = (u64(start), u64(end - start))
  @put_each(1, _ => interval, proof_only([interval]))
}

// Writes `count` symbols, whose intervals come from `interval`. `symbols` lists those for proofs.
pub inline fn RangeWriter.put_each(
  edit self,
  count: Size,
  interval: fn(Size) -> Interval,
  symbols: ProofOnly<List<Interval>>,
) {
  proved require symbols.size == count and every at in 0..count { interval(at) == symbols[at] }
  proved require every (start, width) in symbols { is_symbol(start, width) }

  claim @window() == (old self).window().after(symbols)

  room = @size + max_settled * count + 8
  if room > @bytes.size { @bytes.grow_to(room + room / 2, 0) }
  edit bytes = @bytes[..]
  var size = @size, low = @low, range = @range
  for at in 0..count {
    invariant window_of(bytes, size, low, range).is_sound()
    invariant window_of(bytes, size, low, range) == (old self).window().after(symbols[..at])

    (start, width) = interval(at)
    (size, low, range) = put_one(edit bytes, size, low, range, start, width)
  }

  (@size, @low, @range) = (size, low, range)
}

// Takes a RangeWriter's fields, and returns its new `size`, `low` and `range`.
inline fn put_one(
  edit bytes: [u8],
  size: Size,
  low: u64,
  range: u64,
  start: u64,
  width: u64,
) -> (Size, u64, u64) {
  proved require is_symbol(start, width)
  proved require size + 8 <= bytes.size and window_of(bytes, size, low, range).is_sound()

  claim never panics
  claim size <= result.0 <= size + max_settled
  claim window_of(bytes, result.0, result.1, result.2)
    == window_of(old bytes, size, low, range).narrowed(start, width)
  claim window_of(bytes, result.0, result.1, result.2).is_sound()

  spec before = window_of(bytes, size, low, range)
  proof narrowing_is_sound(before, start, width)
  unit = range >> point_bits
  sum = raised(low, unit * start, edit bytes, size)
  narrower = unit * width
  spec carried = bytes[..]

  // Storing all of `low` and keeping only the settled bytes needs no loop.
  bytes.store_be64(size, sum)
  shift = settled_bits(narrower)
  proof storing_settles(carried, bytes, size, sum, narrower)
  (size + shift / 8, sum <<% shift, narrower <<% shift)
}

// Removes and returns the first bytes of the output, as far as no later symbol can change them. At
// most one more carry can come, and it stops at the last byte that isn't 0xff.
pub fn RangeWriter.take_final(edit self) -> List<u8> {
  claim never panics
  claim @window().behind(result) == (old self).window()

  end = 1 + (@bytes[1..@size].find_last_where(byte => byte != 0xff) else return [])
  final = copy @bytes[1..end]
  proof splitting_keeps_the_window(@bytes, @size, @low, @range, end)
  (@bytes, @size) = (concat([[0], @bytes[end..@size]]), 1 + @size - end)
  final
}

// Returns all that was written, which is at least one byte.
pub fn RangeWriter.finish(take self) -> List<u8> {
  claim never panics
  claim result.size == (old self).window().size
  claim big_endian(result) == (old self).window().output()
  claim (old self).window().has(result + repeated_byte(0, padding))

  // The range holds a multiple of 2^56, and a Reader supplies the zeros that follow its top byte.
  var size = @size, bytes = take @bytes
  low = raised(@low, (1 << top_byte_shift) - 1, edit bytes, size)
  bytes.truncate(size)
  proof last_byte_is_enough(bytes, low)
  bytes.push(u8(low >> top_byte_shift))
  bytes.remove(0)
  bytes
}

// Adds to `low`, and carries into the first `size` bytes. A branch on the carry would be
// mispredicted, so it's always added to the last of them, and seldom goes further.
inline fn raised(low: u64, amount: u64, edit bytes: [u8], size: Size) -> u64 {
  proved require 1 <= size <= bytes.size
  proved require (big_endian(bytes[..size]) << 64) + low + amount < pow256(size - 1) << 64

  claim (big_endian(bytes[..size]) << 64) + result
    == (big_endian((old bytes)[..size]) << 64) + low + amount

  sum = low +% amount
  last = Int(bytes[size - 1]) + Int(sum < amount)
  bytes[size - 1] = u8.wrap(last)
  if last > 255 { carry(edit bytes[..size - 1]) }
  sum
}

// Adds one to a big-endian number. The whole fraction stays below 1, so the number can't overflow.
inline fn carry(edit number: [u8]) {
  proved require big_endian(number) + 1 < pow256(number.size)

  claim big_endian(number) == big_endian(old number) + 1

  for at in reverse 0..number.size {
    number[at] = number[at] +% 1
    if number[at] != 0 {
      proof carrying_adds_one(old number, number, at)
      return
    }
  }

  proof all_ones_is_largest(old number)
  panic("a carry always ends inside the output")
}

// A Reader holds eight bytes from the one that it has reached, and loads the eight after those.
pub const padding = 15

pub type Reader {
  bytes: List<u8>,
  next: Size,
  // How far the input is above the RangeWriter's `low`.
  offset: u64,
  range: u64,
}
  claim 8 <= @next <= @bytes.size and @range >= 1 << top_byte_shift and @offset <= @range

pub spec fn Reader.window(self) -> Window {
  Window { low: big_endian(@bytes[..@next]) - @offset, range: @range, size: @next - 7 }
}

// Whether the input is at one of `width` points from `start`.
pub spec fn Reader.is_at(self, start: Int, width: Int) -> Bool {
  unit = @range >> point_bits
  unit * start <= @offset < unit * (start + width)
}

pub spec fn Reader.has_more_bytes(self) -> Bool { @next + 8 <= @bytes.size }

// Whether this is what `before` becomes by reading a symbol.
pub spec fn Reader.has_read(self, before: Reader, start: Int, width: Int) -> Bool {
  @bytes == before.bytes and @window() == before.window().narrowed(start, width)
}

pub fn Reader.new(take bytes: List<u8>) -> Reader {
  claim result.bytes == old bytes + repeated_byte(0, padding) and result.window() == whole_window()

  bytes.grow_by(padding, 0)
  Reader { offset: bytes.load_be64(0), bytes, next: 8, range: u64.max_value() }
}

// Returns a point that the next symbol owns.
pub inline fn Reader.point(self) -> Point fails Invalid {
  claim succeeds == @is_at(0, point_count)
  claim if succeeds { @is_at(result, 1) }

  point = @offset / (@range >> point_bits)
  if point >= point_count { fail Invalid {} }
  Int(point)
}

// A rough point is about the top 11 bits of `point()`, and is quicker to find. It's from 0 up to
// and including this.
pub const rough_count = 1 << 11

pub inline fn Reader.rough_point(self) -> Int {
  claim 0 <= result <= rough_count

  u32(@offset >> 32) / u32(@range >> (32 + 11))
}

// Moves past the symbol that owns the points start..end, and fails if it isn't next.
pub inline fn Reader.consume(edit self, start: Edge, end: Edge) fails Invalid {
  require start < end

  claim succeeds == ((old self).is_at(start, end - start) and (old self).has_more_bytes())
  claim if succeeds { @has_read(old self, start, end - start) }

  unit = @range >> point_bits
  @narrow(@offset -% unit * u64(start), unit * u64(end - start))
}

// Moves past the symbol that owns `width` points from `start`, or returns false if it isn't next.
pub inline fn Reader.try_consume(edit self, start: u32, width: u32) -> Bool fails Invalid {
  claim if (old self).has_more_bytes() { succeeds }
  claim if succeeds and not result { self == old self }
  claim if succeeds and start + width <= point_count {
    result == (old self).is_at(start, width) and (not result or @has_read(old self, start, width))
  }

  // An input that's below the interval wraps to far above it.
  unit = @range >> point_bits
  offset = @offset -% unit * start
  if offset >= unit * width { return false }
  @narrow(offset, unit * width)
  true
}

// Reads one of two symbols, and returns whether it's the one that owns the points from `edge` up.
pub inline fn Reader.get_side(edit self, edge: u32) -> Bool fails Invalid {
  claim succeeds == ((old self).is_at(0, point_count) and (old self).has_more_bytes())
  claim if succeeds { result == not (old self).is_at(0, edge) }
  claim if succeeds {
    if result {
      @has_read(old self, edge, point_count - edge)
    } else {
      @has_read(old self, 0, edge)
    }
  }

  unit = @range >> point_bits
  below = unit * edge
  is_above = @offset >= below
  offset = if is_above { @offset - below } else { @offset }
  range = if is_above { (unit << point_bits) - below } else { below }
  @narrow(offset, range)
  is_above
}

inline fn Reader.narrow(edit self, offset: u64, range: u64) fails Invalid {
  require range == 0 or range >= 1 << 24

  spec before = (old self).window()

  claim succeeds == (offset < range and (old self).has_more_bytes())
  claim @bytes == old @bytes
  claim if succeeds {
    @window() == Window { ..before, low: before.low + old @offset - offset, range }.settled()
  }

  if offset >= range { fail Invalid {} }
  shift = settled_bits(range)
  following = @bytes.be64(@next) else fail Invalid {}
  proof loading_settles(@bytes, @next, offset, range)
  @offset = (offset <<% shift) | (following >> 1 >> (63 - shift))
  @range = range <<% shift
  @next += shift / 8
}

pub fn Reader.get_bits(edit self, count: BitCount) -> Int fails Invalid {
  claim if succeeds { 0 <= result < 1 << count }
  claim if succeeds {
    @window() == (old self).window().after_bits(result, count, 0)
  }

  var value = 0
  for done in 0..count {
    invariant 0 <= value < 1 << done
    invariant @window() == (old self).window().after_bits(value, done, 0)

    bit = @point() / (point_count / 2)
    @consume(bit * (point_count / 2), (bit + 1) * (point_count / 2))
    proof one_more_bit((old self).window(), value, bit, done, 0)
    value = 2 * value + bit
  }

  value
}

// Whether the symbols that were read account for exactly the bytes of the input.
pub fn Reader.is_at_end(self) -> Bool { @next + 8 == @bytes.size }
