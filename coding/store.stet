// Where the shapes' beliefs are kept.
//
// A node is given a slot when it's first split, and every shape keeps its belief about that node in
// the same slot. So memory goes only to the delays that a server has had, and the beliefs that it
// uses together are mostly side by side.

import ./batch { Batch, Beliefs }
import ./belief { Belief, blank }
import ./histogram { BucketCount }
import ./tree { Node }

// The shapes that aren't blank.
pub const max_learned = 7

// No node has the slot 0, and its belief stays blank.
pub type Slot = u16

pub type Store {
  // By node.
  slots: List<Slot>,
  pub readonly learned_count: Int where 0 <= it <= max_learned = 0,
  // Each shape's beliefs by slot, from the latest used shape to the stalest. The first has every
  // slot, and the others are blank in those that they lack.
  shapes: [List<Belief>; max_learned] = [[]; max_learned],
}

pub fn Store.new(bucket_count: BucketCount) -> Store {
  var store = Store { slots: List.filled(tree.node_count(bucket_count), Slot(0)) }
  store.shapes[0].push(blank)
  store
}

// In a fleet, a stream's memory has left the cache by its next turn, and waiting for it a line at a
// time takes as long as coding does. So a coder asks ahead for the first few shapes, as far as this
// node and this slot, which is all of them for up to 512 buckets.
const prefetch_limit = 512

pub inline fn Store.prefetch(self, shape_count: Size) {
  for node in 0..min(@slots.size, prefetch_limit) by 32 { @slots.prefetch(node) }
  for shape in @shapes[..min(shape_count, @learned_count)] {
    for slot in 0..min(shape.size, prefetch_limit) by 5 { shape.prefetch(slot) }
  }
}

// Returns a node's slot. If it has none, it's given one, unless it doesn't need one.
pub inline fn Store.slot_of(edit self, node: Node, is_needed: Bool = true) -> Slot {
  slot = @slots[node]
  if (slot == 0) & is_needed { @add_slot(node) } else { slot }
}

inline fn Store.add_slot(edit self, node: Node) -> Slot {
  @slots[node] = u16(@shapes[0].size)
  grow(edit @shapes[0], @shapes[0].size + 1)
  @slots[node]
}

// Adds blank beliefs, up to `size`. Shapes are most of a coder's memory, so their room grows by 16
// slots or by an eighth, and not by doubling.
inline fn grow(edit shape: List<Belief>, size: Size) {
  step = 1 << max(u64(size).bit_width() - 4, 4)
  shape.reserve_exact(size.round_up(step) - shape.size)
  shape.grow_to(size, blank)
}

// Returns what the first shape believes.
pub inline fn Store.belief(self, slot: Slot) -> Belief { @shapes[0][slot] }

// Gives a batch the beliefs of the shape at a rank.
pub inline fn Store.look_up(self, rank: Size, slots: [Slot], edit beliefs: Beliefs) {
  shape = @shapes[rank][..]
  for lane, slot in slots {
    beliefs.set(lane, shape[if slot < shape.size { slot } else { 0 }])
  }
}

// Has the first shape learn from a batch that has its beliefs.
pub inline fn Store.learn(edit self, batch: Batch) {
  learned = batch.learned()
  edit shape = @shapes[0][..]
  for lane in 0..batch.size { shape[batch.slots[lane]] = learned.get(lane) }
}

// Moves the shape at a rank to the front. If that's a blank one and there's no room for another, it
// takes the place of the stalest.
pub fn Store.promote(edit self, rank: Size) {
  slot_count = @shapes[0].size
  is_blank = rank >= @learned_count
  if is_blank { @learned_count = min(@learned_count + 1, max_learned) }
  @shapes[..min(rank + 1, @learned_count)].rotate_right(1)
  grow(edit @shapes[0], slot_count)
  if is_blank { @wipe(1) }
}

// Nothing is learned about a range before the range that it's in, so this stops at a blank belief.
fn Store.wipe(edit self, node: Size) {
  slot = @slots.get(node) else return
  if replace(edit @shapes[0][slot], blank) == blank { return }

  // allow(may-not-terminate): the node doubles, and there are at most 2^16.
  @wipe(2 * node)
  @wipe(2 * node + 1)
}
