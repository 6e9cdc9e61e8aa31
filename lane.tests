import random

// The lane grows to several blocks, and then loses them all.
test "a lane matches a plain list" {
  var rng = random.new(each(u64(1), 2, 3)), order = Order(), lane = Lane()
  all = List.filled_by(4 * full_block, _ => order.insert(order.chain.last))
  var is_listed = List.filled(all.size, false)
  for is_adding in [true, false] {
    // Each id comes twice, since a second add or remove has to do nothing.
    var turns = all + all
    rng.shuffle(edit turns)
    for turn, id in turns {
      if is_adding { lane.add(id, order) } else { lane.remove(id, order) }
      is_listed[id] = is_adding
      if turn % 8 != 0 { continue }

      (from, count) = (rng.below(all.size), rng.below(1 + rng.below(all.size)))
      before = all[..from].filter(other => is_listed[other])
      after = all[from + 1..].filter(other => is_listed[other])
      expect lane.next(from, :backward, order) == before.last()
      expect lane.next(from, :forward, order) == after.first()
      expect lane.nearest(from, :backward, count, order) == before.last_items(count)
      expect lane.nearest(from, :forward, count, order) == after.first_items(count)
    }
  }

  expect lane.is_empty()
}
