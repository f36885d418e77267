// The terms and lemmas behind store.stet's claims.

part of store

spec fn are_distinct(slots: [Slot]) -> Bool {
  every a in 0..slots.size {
    every b in 0..slots.size { a == b or slots[a] == 0 or slots[a] != slots[b] }
  }
}

// Whether a shape has learned about a node, but not about the range that it's in.
spec fn is_orphan(shape: [Belief], slots: [Slot], node: Int) -> Bool {
  node >= 2
    and not is_blank(belief_in(shape, slots, node))
    and is_blank(belief_in(shape, slots, node / 2))
}

spec fn is_rooted(shape: [Belief], slots: [Slot]) -> Bool {
  is_blank(shape.get(0) else blank)
    and every node in 0..slots.size { not is_orphan(shape, slots, node) }
}

spec fn is_grown(shape: [Belief], before: [Belief]) -> Bool {
  shape.size >= before.size
    and every slot, belief in shape { identical(belief, before.get(slot) else blank) }
}

spec fn is_taught(shape: [Belief], before: [Belief], slots: [Slot]) -> Bool {
  shape.size == before.size and every slot, belief in shape {
    if any taught in slots { taught == slot } {
      not is_blank(belief)
    } else {
      identical(belief, before[slot])
    }
  }
}

// Whether a list has each node that's been learned about, and isn't in a range that has.
spec fn has_every_top(nodes: [Size], shape: [Belief], slots: [Slot]) -> Bool {
  is_blank(shape.get(0) else blank)
    and (nodes.has(1) or is_blank(belief_in(shape, slots, 1)))
    and every node in 0..slots.size { nodes.has(node) or not is_orphan(shape, slots, node) }
}

proof fn growing_changes_no_belief(shape: [Belief], before: [Belief], slots: [Slot]) {
  require is_grown(shape, before), is_rooted(before, slots)

  claim every node in 0..slots.size {
    identical(belief_in(shape, slots, node), belief_in(before, slots, node))
  }

  claim is_rooted(shape, slots)
}

proof fn no_top_means_blank(shape: [Belief], slots: [Slot], node: Int) {
  require has_every_top([], shape, slots), slots.get(0) == 0, 0 <= node < slots.size
  decreases node

  claim is_blank(belief_in(shape, slots, node))

  if node >= 2 { no_top_means_blank(shape, slots, node / 2) }
}

// Whether the first shape has learned about these nodes, and nothing else has changed.
pub spec fn Store.has_learned_about(self, before: Store, nodes: [Int]) -> Bool {
  opaque

  @slots == before.slots
    and @learned_count == before.learned_count
    and every rank in 1..max_learned { identical(@shapes[rank], before.shapes[rank]) }
    and identical(@shapes[0].get(0), before.shapes[0].get(0))
    and every node in 0..@slots.size {
      is_blank(belief_in(@shapes[0], @slots, node))
        == (is_blank(belief_in(before.shapes[0], @slots, node)) and not nodes.has(node))
    }
}

// The slots are those of the nodes from..to, from the last to the first.
pub proof fn learning_more(
  first: Store,
  before: Store,
  after: Store,
  slots: [Slot],
  nodes: [Int],
  from: Int,
  to: Int,
) {
  require 0 <= from <= to <= nodes.size, slots.size == to - from
  require before.has_learned_about(first, nodes[..from]), after.has_learned(before, slots)
  require every lane, slot in slots { slot != 0 and slot == first.slot(nodes[to - 1 - lane]) }

  claim after.has_learned_about(first, nodes[..to])
}

pub proof fn learning_from_the_top_is_tidy(before: Store, after: Store, nodes: [Int]) {
  require before.is_tidy(), before.learned_count > 0, after.has_learned_about(before, nodes)
  require every node in nodes { node == 1 or nodes.has(node / 2) }

  claim after.is_tidy()
}
