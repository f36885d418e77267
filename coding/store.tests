// Has the first shape learn one split, and does the same to a simple list of beliefs by node.
fn learn_one(edit store: Store, node: Size, lower: Size, edit expected: [Belief]) {
  var batch = Batch { size: 1 }
  slot = store.slot_of(node)
  batch.set(0, slot, store.belief(slot), 9, lower)
  store.learn(batch)
  expected[node] = expected[node].after(9.0, F32(lower))
}

test "the shapes agree with eight simple lists, whose last is blank" (steps: [(u8, u8)]) {
  var store = Store.new(32), expected = List.filled(max_learned + 1, List.filled(32, blank))
  for (choice, leaf) in steps {
    rank = Int(choice) % 8
    store.promote(rank)
    expected[..rank + 1].rotate_right(1)
    expected[max_learned].fill(blank)
    for up in 0..5 {
      learn_one(edit store, (16 + Int(leaf) % 16) >> up, Int(choice) % 10, edit expected[0])
    }

    for place in 0..store.learned_count {
      for node in 1..32 {
        var found = Beliefs {}
        store.look_up(place, [store.slots[node]], edit found)
        expect found.get(0) == expected[place][node]
      }
    }

    expect expected[store.learned_count..].all(shape => shape.all(one => one == blank))
  }
}
