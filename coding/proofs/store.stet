// The terms and lemmas behind store.stet's claims.

part of store

spec fn are_distinct(slots: [Slot]) -> Bool {
  every a in 0..slots.size {
    every b in 0..slots.size { a == b or slots[a] == 0 or slots[a] != slots[b] }
  }
}

// Whether a shape has learned about a node, but not about the range that it's in.
spec fn is_orphan(shape: [Belief], slots: [Slot], node: Int) -> Bool {
  node >= 2
    and not is_blank(belief_in(shape, slots, node))
    and is_blank(belief_in(shape, slots, node / 2))
}

spec fn is_rooted(shape: [Belief], slots: [Slot]) -> Bool {
  is_blank(shape.get(0) else blank)
    and every node in 0..slots.size { not is_orphan(shape, slots, node) }
}

spec fn is_grown(shape: [Belief], before: [Belief]) -> Bool {
  shape.size >= before.size
    and every slot, belief in shape { identical(belief, before.get(slot) else blank) }
}

spec fn is_taught(shape: [Belief], before: [Belief], slots: [Slot]) -> Bool {
  shape.size == before.size and every slot, belief in shape {
    if any taught in slots { taught == slot } {
      not is_blank(belief)
    } else {
      identical(belief, before[slot])
    }
  }
}

// Whether a list has each node that's been learned about, and isn't in a range that has.
spec fn has_every_top(nodes: [Size], shape: [Belief], slots: [Slot]) -> Bool {
  is_blank(shape.get(0) else blank)
    and (nodes.has(1) or is_blank(belief_in(shape, slots, 1)))
    and every node in 0..slots.size { nodes.has(node) or not is_orphan(shape, slots, node) }
}

proof fn a_slot_is_left(slots: [Slot], node: Int) {
  require 1 <= node < slots.size, slots[0] == 0, slots[node] == 0

  claim slots.count(slot => slot != 0) <= slots.size - 2

  prove slots == [slots[0]] + slots[1..node] + [slots[node]] + slots[node + 1..]
}

proof fn growing_changes_no_belief(shape: [Belief], before: [Belief], slots: [Slot]) {
  require is_grown(shape, before), is_rooted(before, slots)

  claim every node in 0..slots.size {
    identical(belief_in(shape, slots, node), belief_in(before, slots, node))
  }

  claim is_rooted(shape, slots)
}

proof fn a_new_slot_is_blank(before: Store, after: Store, node: Int) {
  require 1 <= node < before.slots.size, before.slots[node] == 0, before.shapes[0].size < 1 << 16
  require after.slots == before.slots.with_item_at(node, u16(before.shapes[0].size))
  require after.learned_count == before.learned_count, is_grown(after.shapes[0], before.shapes[0])
  require every rank in 1..max_learned { identical(after.shapes[rank], before.shapes[rank]) }

  claim if before.is_tidy() { after.is_tidy() and after.is_like(before) }

  if before.is_tidy() {
    unfold before.is_tidy()
    prove every rank in 0..max_learned {
      every other in 0..after.slots.size {
        identical(
          belief_in(after.shapes[rank], after.slots, other),
          belief_in(before.shapes[rank], before.slots, other),
        )
      }
    }

    prove every rank in 0..max_learned { is_rooted(after.shapes[rank], after.slots) }
    unfold after.is_tidy()
  }
}

proof fn no_top_means_blank(shape: [Belief], slots: [Slot], node: Int) {
  require has_every_top([], shape, slots), slots.get(0) == 0, 0 <= node < slots.size
  decreases node

  claim is_blank(belief_in(shape, slots, node))

  if node >= 2 { no_top_means_blank(shape, slots, node / 2) }
}

// Whether the first shape has learned about these nodes, and nothing else has changed.
pub spec fn Store.has_learned_about(self, before: Store, nodes: [Int]) -> Bool {
  opaque

  @slots == before.slots
    and @learned_count == before.learned_count
    and every rank in 1..max_learned { identical(@shapes[rank], before.shapes[rank]) }
    and identical(@shapes[0].get(0), before.shapes[0].get(0))
    and every node in 0..@slots.size {
      is_blank(belief_in(@shapes[0], @slots, node))
        == (is_blank(belief_in(before.shapes[0], @slots, node)) and not nodes.has(node))
    }
}

pub proof fn nothing_is_learned_at_first(store: Store) {
  claim store.has_learned_about(store, []) by { unfold store.has_learned_about(store, []) }
}

// The slots are those of the nodes from..to, from the last to the first.
pub proof fn learning_more(
  first: Store,
  before: Store,
  after: Store,
  slots: [Slot],
  nodes: [Int],
  from: Int,
  to: Int,
) {
  require 0 <= from <= to <= nodes.size, slots.size == to - from
  require before.has_learned_about(first, nodes[..from]), after.has_learned(before, slots)
  require every lane, slot in slots { slot != 0 and slot == first.slot(nodes[to - 1 - lane]) }

  claim after.has_learned_about(first, nodes[..to])

  unfold before.has_learned_about(first, nodes[..from])
  prove every at in from..to { slots[to - 1 - at] == first.slot(nodes[at]) }
  prove every node in 0..first.slots.size {
    nodes[from..to].has(node) == any slot in slots { slot == first.slots[node] }
  }

  prove nodes[..to] == nodes[..from] + nodes[from..to]
  unfold after.has_learned_about(first, nodes[..to])
}

pub proof fn learning_from_the_top_is_tidy(before: Store, after: Store, nodes: [Int]) {
  require before.is_tidy(), before.learned_count > 0, after.has_learned_about(before, nodes)
  require every node in nodes { node == 1 or nodes.has(node / 2) }

  claim after.is_tidy()

  unfold before.is_tidy()
  unfold after.has_learned_about(before, nodes)
  prove is_rooted(before.shapes[0], before.slots)
  prove is_rooted(after.shapes[0], after.slots)
  unfold after.is_tidy()
}
