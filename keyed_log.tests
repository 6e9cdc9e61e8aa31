import random

data Row { id: Id, op: Int, keys: Keys<Int> }

fn Row.is_related_to(self, other: Row) -> Bool {
  (:only(own), :only(others)) = (@keys, other.keys) else return true
  own.any(key => others.has(key))
}

test "the index finds what a walk over the whole log would" (seed: u64) {
  var rng = random.new(seed), log = KeyedLog<Int, Int>.new(), rows = List<Row>()
  for op in 0..60 {
    at = rng.below(rows.size + 1)
    if 0 < at < rows.size and rng.below(3) == 0 {
      row = rows.remove(at)
      expect log.remove(row.id).op == row.op
    } else {
      listed = List.filled_by(rng.below(4), _ => rng.below(6))
      keys: Keys<Int> = if rng.below(10) == 0 { :everything } else { :only(listed) }
      id = log.insert(rows.get(at - 1)?.id, Entry { op, originals: [op] }, keys)
      rows.insert(at, Row { id, op, keys })
    }

    row = rows[rng.below(rows.size)]
    from = rng.below(rows.size)
    expect log.op(row.id) == row.op
    expect log.next_related(row.id, rows[from].id, :backward)
      == rows[..from].last_where(other => row.is_related_to(other))?.id
    expect log.next_related(row.id, rows[from].id, :forward)
      == rows[from + 1..].first_where(other => row.is_related_to(other))?.id
  }

  expect log.into_entries().map(entry => entry.op) == rows.map(row => row.op)
}

// If an edit took longer as the log grew, this would take minutes.
test "entries come and go quickly anywhere, however many are related" {
  set_time_limit(60s)
  keys = each(Keys<Int>.only([0]), Keys<Int>.everything)
  var rng = random.new(1), log = KeyedLog<Int, Int>.new(), ids = List<Id>()
  for op in 0..250_000 {
    ids.push(log.insert(ids.get(rng.below(op + 1)), Entry { op, originals: [op] }, keys))
  }

  rng.shuffle(edit ids)
  for id in ids {
    direction = if id % 2 == 0 { Direction.backward } else { Direction.forward }
    expect log.next_related(id, id, direction) == log.order.chain.neighbor(id, direction)
    _ = log.remove(id)
  }
}
