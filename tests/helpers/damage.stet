// The ways in which the tests damage a stream of either kind.

// A live reader is told of damage within this many bytes of a frame's start, or by its last byte.
pub const longest_wait = 160

pub type Mask = u8 where it > 0
pub type Length = Int where 1 <= it <= 24
pub type Noise = List<u8> where 1 <= it.size <= 24

pub type Damage =
  | flip(Mask)
  | overwrite(Noise)
  | add(Noise)
  | lose(Length)
  | repeat(Length)
  | move_back(Length)

pub fn Damage.apply(self, bytes: [u8], at: Size) -> List<u8> {
  (before, after) = (bytes[..at], bytes[at..])
  match self {
    :flip(mask) => concat([before, [after[0] ^ mask], after[1..]])
    :overwrite(noise) => concat([before, noise, after[min(noise.size, after.size)..]])
    :add(noise) => concat([before, noise, after])
    :lose(length) => concat([before, after[min(length, after.size)..]])
    :repeat(length) => concat([before, after.first_items(length), after])
    :move_back(length) => {
      moved = after.first_items(length)
      concat([before, after[moved.size..], moved])
    }
  }
}
