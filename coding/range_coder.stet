// A range coder with 64 bits of state.
//
// Each symbol owns an interval of the points 0..2^32, as wide as the symbol is likely. The output
// is one long fraction that lies inside every interval that was written.

pub const point_bits = 32
pub const point_count = 1 << point_bits

pub type Point = Int where 0 <= it < point_count
pub type Edge = Int where 0 <= it <= point_count
pub type BitCount = Int where 0 <= it <= 63

// The bytes aren't something that a Writer wrote.
pub data Invalid {}

// Between symbols the range is at least 2^56, so even a single point has 2^24 values to itself.
const top_byte_shift = 56

// Returns how many bits to shift out, in whole bytes, to bring a range back to at least 2^56.
// Those bits of the range are zeros, so `<<%` loses nothing, and it's quicker than `<<`.
inline fn settled_bits(range: u64) -> Int { range.leading_zeros() & 56 }

// A symbol settles at most four bytes, and a Writer stores eight at once.
const max_settled = 4

pub type Writer {
  // The output is bytes[1..size]. The first byte is there to take a carry of 0, and those after the
  // output are room to write in.
  bytes: List<u8>,
  size: Int where 1 <= it <= 1 << 56 = 1,
  low: u64 = 0,
  range: u64 = u64.max_value(),
}

pub fn Writer.new() -> Writer { Writer { bytes: List.filled(128, u8(0)) } }

// Writes the symbol that owns the points start..end.
pub inline fn Writer.put(edit self, start: Edge, end: Edge) {
  require start < end

  @put_each(1, _ => (u64(start), u64(end - start)))
}

// Writes `count` symbols. `interval` gives each one's first point, and how many points it owns.
pub inline fn Writer.put_each(edit self, count: Size, interval: fn(Size) -> (u64, u64)) {
  room = @size + max_settled * count + 8
  if room > @bytes.size { @bytes.grow_to(room + room / 2, 0) }
  edit bytes = @bytes[..]
  var size = @size, low = @low, range = @range
  for at in 0..count {
    (start, width) = interval(at)
    unit = range >> point_bits
    low = raised(low, unit * start, edit bytes, size)
    range = unit * width

    // Storing all of `low` and keeping only the settled bytes needs no loop.
    bytes.store_be64(size, low)
    shift = settled_bits(range)
    size += shift / 8
    low = low <<% shift
    range = range <<% shift
  }

  (@size, @low, @range) = (size, low, range)
}

// Writes the low `count` bits of a value, each at a cost of one bit.
pub fn Writer.put_bits(edit self, value: Int, count: BitCount) {
  for bit in reverse 0..count {
    start = ((value >> bit) & 1) * (point_count / 2)
    @put(start, start + point_count / 2)
  }
}

// Returns all that was written, which is at least one byte.
pub fn Writer.finish(take self) -> List<u8> {
  // The range holds a multiple of 2^56, and a Reader supplies the zeros that follow its top byte.
  low = raised(@low, (1 << top_byte_shift) - 1, edit @bytes, @size)
  @bytes.truncate(@size)
  @bytes.push(u8(low >> top_byte_shift))
  @bytes.remove(0)
  take @bytes
}

// Adds to `low`, and carries into the first `size` bytes. A branch on the carry would be
// mispredicted, so it's always added to the last of them, and seldom goes further.
inline fn raised(low: u64, amount: u64, edit bytes: [u8], size: Size) -> u64 {
  sum = low +% amount
  last = Int(bytes[size - 1]) + Int(sum < amount)
  bytes[size - 1] = u8.wrap(last)
  if last > 255 { carry(edit bytes[..size - 1]) }
  sum
}

// Adds one to a big-endian number. The whole fraction stays below 1, so the number can't overflow.
inline fn carry(edit number: [u8]) {
  for edit byte in reverse number {
    byte = byte +% 1
    if byte != 0 { return }
  }

  panic("a carry always ends inside the output")
}

// A Reader holds eight bytes from the one that it has reached, and loads the eight after those.
pub const padding = 15

pub type Reader {
  bytes: List<u8>,
  next: Size,
  // How far the input is above the Writer's `low`.
  offset: u64,
  range: u64,
}

pub fn Reader.new(take bytes: List<u8>) -> Reader {
  bytes.grow_by(padding, 0)
  Reader { offset: bytes.load_be64(0), bytes, next: 8, range: u64.max_value() }
}

// Returns a point that the next symbol owns.
pub inline fn Reader.point(self) -> Point fails Invalid {
  point = @offset / (@range >> point_bits)
  if point >= point_count { fail Invalid {} }
  Int(point)
}

// A rough point is about the top 11 bits of `point()`, and is quicker to find. It's from 0 up to
// and including this.
pub const rough_count = 1 << 11

pub inline fn Reader.rough_point(self) -> Int { u32(@offset >> 32) / u32(@range >> (32 + 11)) }

// Moves past the symbol that owns the points start..end, which have to include `point()`.
pub inline fn Reader.consume(edit self, start: Edge, end: Edge) fails Invalid {
  require start < end

  unit = @range >> point_bits
  @narrow(@offset - unit * u64(start), unit * u64(end - start))
}

// Moves past the symbol that owns `width` points from `start`, or returns false if it isn't next.
pub inline fn Reader.try_consume(edit self, start: u32, width: u32) -> Bool fails Invalid {
  // An input that's below the interval wraps to far above it.
  unit = @range >> point_bits
  offset = @offset -% unit * start
  if offset >= unit * width { return false }
  @narrow(offset, unit * width)
  true
}

// Reads one of two symbols, and returns whether it's the one that owns the points from `edge` up.
pub inline fn Reader.get_side(edit self, edge: u32) -> Bool fails Invalid {
  unit = @range >> point_bits
  below = unit * edge
  is_above = @offset >= below
  offset = if is_above { @offset - below } else { @offset }
  range = if is_above { (unit << point_bits) - below } else { below }
  @narrow(offset, range)
  is_above
}

inline fn Reader.narrow(edit self, offset: u64, range: u64) fails Invalid {
  if offset >= range { fail Invalid {} }
  shift = settled_bits(range)
  following = @bytes.be64(@next) else fail Invalid {}
  @offset = (offset <<% shift) | (following >> 1 >> (63 - shift))
  @range = range <<% shift
  @next += shift / 8
}

pub fn Reader.get_bits(edit self, count: BitCount) -> Int fails Invalid {
  var value = 0
  for _ in 0..count {
    bit = @point() / (point_count / 2)
    @consume(bit * (point_count / 2), (bit + 1) * (point_count / 2))
    value = 2 * value + bit
  }

  value
}

// Whether the symbols that were read account for exactly the bytes of the input.
pub fn Reader.is_at_end(self) -> Bool { @next + 8 == @bytes.size }
