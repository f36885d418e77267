// Holds the bytes that have been pushed to a frame reader of either kind, until they've been read.

// Room for the rest of a small frame saves the next push from growing the list.
const min_room = 64

pub type Backlog {
  pub readonly held: List<u8> = [],
  // How many of those have been read.
  pub readonly used: Size = 0,
} where used <= held.size

pub spec fn Backlog.unread_size(self) -> Int { @held.size - @used }

// Whether it holds none of the bytes that have been read.
pub spec fn Backlog.holds_only_unread(self) -> Bool { @used == 0 }

pub fn Backlog.new() -> Backlog { Backlog {} }

pub inline fn Backlog.unread(self) -> [u8] { @held[@used..] }

pub inline fn Backlog.is_all_read(self) -> Bool { @used == @held.size }

pub inline fn Backlog.push(edit self, bytes: [u8]) {
  // Waiting until half has been read keeps the moves in proportion to the input.
  if @used >= @held.size - @used { @drop_used() }
  @held.extend(bytes)
}

pub inline fn Backlog.consume(edit self, count: Size) {
  require count <= @unread().size

  @used += count
}

// A reader calls this before it waits for more bytes.
pub inline fn Backlog.drop_used(edit self) {
  if @used > 0 { @move_unread() }
}

// What's unread goes in a new list, since the old one would keep its room.
fn Backlog.move_unread(edit self) {
  claim @used == 0 and @held == (old @held)[old @used..]

  var unread = List<u8>()
  if not @is_all_read() { unread.reserve(max(min_room, @unread().size)) }
  unread.extend(@unread())
  (@held, @used) = (unread, 0)
}
