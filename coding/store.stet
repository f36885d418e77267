// Where the shapes' beliefs are kept.
//
// A node is given a slot when it's first split, and every shape keeps its belief about that node in
// the same slot. So memory goes only to the delays that a server has had, and the beliefs that it
// uses together are mostly side by side.

part proofs/store

import ./batch { Batch, Beliefs, lane_count }
import ./belief { Belief, blank, is_blank }
import ./histogram { BucketCount }
import ./tree { Node }

// The shapes that aren't blank.
pub const max_learned = 7

// No node has the slot 0, and its belief stays blank.
pub type Slot = u16

pub type Store {
  // By node.
  slots: List<Slot>,
  pub readonly learned_count: Int where 0 <= it <= max_learned = 0,
  // Each shape's beliefs by slot, from the latest used shape to the stalest. The first has every
  // slot, and the others are blank in those that they lack.
  shapes: [List<Belief>; max_learned],
}
  claim 2 <= @slots.size <= 1 << 16 and @slots[0] == 0
  claim @shapes[0].size == 1 + @slots.count(slot => slot != 0)
  claim every slot in @slots { slot < @shapes[0].size }
  claim every rank in 0..max_learned {
    Int(rank < @learned_count) <= @shapes[rank].size <= @shapes[0].size
  }
  // No two nodes share a slot.
  claim are_distinct(@slots)

pub spec fn Store.node_count(self) -> Int { @slots.size }
pub spec fn Store.slot_count(self) -> Int { @shapes[0].size }

pub spec fn Store.slot(self, node: Int) -> Slot {
  claim result < @slot_count()

  @slots.get(node) else 0
}

// What the shape at a rank believes about a node. The ranks after the learned ones are blank.
pub spec fn Store.belief_of(self, rank: Int, node: Int) -> Belief {
  if 0 <= rank < @learned_count { belief_in(@shapes[rank], @slots, node) } else { blank }
}

spec fn belief_in(shape: [Belief], slots: [Slot], node: Int) -> Belief {
  shape.get(slots.get(node) else 0) else blank
}

// Whether what's taken to be blank really is, and nothing has been learned about a range before the
// range that it's in. That holds between one histogram and the next.
pub spec fn Store.is_tidy(self) -> Bool {
  opaque

  (@learned_count > 0 or every belief in @shapes[0] { is_blank(belief) })
    and every shape in @shapes { is_rooted(shape, @slots) }
}

// Whether every shape believes what it did, and every node that had a slot still has it.
pub spec fn Store.is_like(self, before: Store) -> Bool {
  @learned_count == before.learned_count
    and @keeps_slots_of(before)
    and every rank in 0..max_learned {
      every node in 0..@slots.size {
        identical(@belief_of(rank, node), before.belief_of(rank, node))
      }
    }
}

pub spec fn Store.keeps_slots_of(self, before: Store) -> Bool {
  @slots.size == before.slots.size
    and @slot_count() >= before.slot_count()
    and every node, slot in before.slots { slot == 0 or @slots[node] == slot }
}

pub fn Store.new(bucket_count: BucketCount) -> Store {
  claim result.node_count() == tree.node_count(bucket_count) and result.is_tidy()

  var shapes: [List<Belief>; max_learned] = [[]; max_learned]
  shapes[0].push(blank)
  Store { slots: List.filled(tree.node_count(bucket_count), Slot(0)), shapes }
}

// In a fleet, a stream's memory has left the cache by its next turn, and waiting for it a line at a
// time takes as long as coding does. So a coder asks ahead for the first few shapes, as far as this
// node and this slot, which is all of them for up to 512 buckets.
const prefetch_limit = 512

pub inline fn Store.prefetch(self, shape_count: Size) {
  for node in 0..min(@slots.size, prefetch_limit) by 32 { @slots.prefetch(node) }
  for shape in @shapes[..min(shape_count, @learned_count)] {
    for slot in 0..min(shape.size, prefetch_limit) by 5 { shape.prefetch(slot) }
  }
}

// Returns a node's slot. If it has none, it's given one, unless it doesn't need one.
pub inline fn Store.slot_of(edit self, node: Node, is_needed: Bool = true) -> Slot {
  claim result == @slot(node) and result < @slot_count() and (result != 0 or not is_needed)
  claim @learned_count == old @learned_count and @keeps_slots_of(old self)
  claim if (old self).is_tidy() { @is_tidy() and @is_like(old self) }

  if not (1 <= node < @slots.size) { panic("the node is in this store's tree") }
  slot = @slots[node]
  if (slot == 0) & is_needed { @add_slot(node) } else { slot }
}

inline fn Store.add_slot(edit self, node: Node) -> Slot {
  require 1 <= node < @slots.size, @slots[node] == 0

  claim never panics
  claim result == @slot(node) and result != 0
  claim @learned_count == old @learned_count and @keeps_slots_of(old self)
  claim if (old self).is_tidy() { @is_tidy() and @is_like(old self) }

  // Neither this node nor the node 0 has a slot, so the next one fits in 16 bits.
  prove @shapes[0].size < 1 << 16
  @slots[node] = u16(@shapes[0].size)
  grow(edit @shapes[0], @shapes[0].size + 1)
  @slots[node]
}

// Adds blank beliefs, up to `size`. Shapes are most of a coder's memory, so their room grows by 16
// slots or by an eighth, and not by doubling.
inline fn grow(edit shape: List<Belief>, size: Size) {
  require shape.size <= size <= 1 << 16

  claim never panics
  claim is_grown(shape, old shape) and shape.size == size

  step = 1 << max(u64(size).bit_width() - 4, 4)
  shape.reserve_exact(size.round_up(step) - shape.size)
  shape.grow_to(size, blank)
}

// Returns what the first shape believes.
pub inline fn Store.belief(self, slot: Slot) -> Belief {
  claim if @is_tidy() {
    every node in 0..@slots.size {
      @slots[node] != slot or identical(result, @belief_of(0, node))
    }
  }

  @shapes[0].get(slot) else panic("the slot came from this store")
}

// The same, about a node that may have no slot.
pub fn Store.belief_about(self, node: Node) -> Belief {
  require 0 <= node < @slots.size

  claim if @is_tidy() { identical(result, @belief_of(0, node)) }

  @belief(@slots[node])
}

// Gives a batch the beliefs of the shape at a rank.
pub inline fn Store.look_up(self, rank: Size, slots: [Slot], edit beliefs: Beliefs) {
  require rank < @learned_count, slots.size <= lane_count

  claim never panics
  claim if @is_tidy() {
    every lane, slot in slots {
      every node in 0..@slots.size {
        @slots[node] != slot or identical(beliefs.get(lane), @belief_of(rank, node))
      }
    }
  }

  shape = @shapes[rank][..]
  for lane, slot in slots {
    beliefs.set(lane, shape[if slot < shape.size { slot } else { 0 }])
  }
}

// Has the first shape learn from a batch that has its beliefs.
pub inline fn Store.learn(edit self, batch: Batch) {
  claim @slots == old @slots and @learned_count == old @learned_count
  claim @slot_count() == (old self).slot_count()
  claim @has_learned(old self, batch.slots[..batch.size])

  learned = batch.learned()
  edit shape = @shapes[0][..]
  for lane in 0..batch.size {
    invariant is_taught(shape, (old @shapes)[0], batch.slots[..lane])

    if batch.slots[lane] >= shape.size { panic("a batch's slots came from this store") }
    shape[batch.slots[lane]] = learned.get(lane)
  }
}

// Whether the first shape has learned in these slots, and nothing else has changed.
pub spec fn Store.has_learned(self, before: Store, slots: [Slot]) -> Bool {
  @slots == before.slots
    and @learned_count == before.learned_count
    and is_taught(@shapes[0], before.shapes[0], slots)
    and every rank in 1..max_learned { identical(@shapes[rank], before.shapes[rank]) }
}

// Moves the shape at a rank to the front. If that's a blank one and there's no room for another, it
// takes the place of the stalest.
pub fn Store.promote(edit self, rank: Size) {
  require rank <= max_learned

  claim never panics
  claim terminates
  claim @learned_count > 0 and @keeps_slots_of(old self)

  // The first shape is now the one that had the rank, and the others are in the order they were.
  claim if (old self).is_tidy() {
    @is_tidy() and every node in 0..@slots.size {
      identical(@belief_of(0, node), (old self).belief_of(rank, node))
        and every later in 1..max_learned {
          identical(@belief_of(later, node), (old self).belief_of(later - Int(later <= rank), node))
        }
    }
  }

  slot_count = @shapes[0].size
  is_new = rank >= @learned_count
  if is_new { @learned_count = min(@learned_count + 1, max_learned) }
  count = min(rank + 1, @learned_count)
  @shapes[..count].rotate_right(1)

  grow(edit @shapes[0], slot_count)
  spec grown = @shapes[0]
  if is_new { wipe(edit @shapes[0], @slots) }
  proof if (old self).is_tidy() {
    growing_changes_no_belief(grown, (old @shapes)[count - 1], @slots)
  }
}

// Makes every shape blank. A new Store would take time for every bucket, and this only takes it for
// what the first shape has learned. The others are wiped as they're needed again.
pub fn Store.forget(edit self) {
  claim never panics
  claim terminates
  claim @node_count() == (old self).node_count()
  claim if (old self).is_tidy() {
    @is_tidy() and every rank in 0..=max_learned {
      every node in 0..@slots.size { is_blank(@belief_of(rank, node)) }
    }
  }

  if @learned_count == 0 { return }
  @learned_count = 1
  wipe(edit @shapes[0], @slots)
}

// Nothing is learned about a range before the range that it's in, so this stops at a blank belief.
fn wipe(edit shape: [Belief], slots: [Slot]) {
  proved require every slot in slots { slot < shape.size }

  spec was_rooted = is_rooted(old shape, slots) and are_distinct(slots) and slots.get(0) == 0

  claim never panics
  claim terminates
  claim if was_rooted { is_rooted(shape, slots) }
  claim if was_rooted {
    every node in 0..slots.size { is_blank(belief_in(shape, slots, node)) }
  }

  var waiting: List<Size> = [1]

  // Only a belief that's wiped adds to the list, and it adds two.
  for pass in 0..2 * shape.size + 1 {
    invariant if was_rooted { has_every_top(waiting, shape, slots) }
    invariant waiting.size + 2 * shape.count(belief => not is_blank(belief)) + pass
      <= 2 * shape.size + 1

    node = waiting.pop() else break
    slot = slots.get(node) else continue
    if replace(edit shape[slot], blank) != blank { waiting.extend([2 * node + 1, 2 * node]) }
  }

  prove if was_rooted {
    every node in 0..slots.size { is_blank(belief_in(shape, slots, node)) }
  } by {
    prove every node in 0..slots.size { is_blank(belief_in(shape, slots, node)) } by {
      no_top_means_blank(shape, slots, node)
    }
  }
}
