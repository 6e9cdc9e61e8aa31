import random

fn expect_same(order: Order, ids: [Id]) {
  expect order.chain.first == ids.first() and order.chain.last == ids.last()
  for at, id in ids {
    expect order.chain.neighbor(id, :backward) == ids.get(at - 1)
    expect order.chain.neighbor(id, :forward) == ids.get(at + 1)
    expect not order.is_before(id, id)
    if at > 0 { expect order.is_before(ids[at - 1], id) }
  }
}

test "an order matches a plain list" (seed: u64) {
  var rng = random.new(seed), order = Order(), ids = List<Id>()
  for _ in 0..60 {
    at = rng.below(ids.size + 1)
    if at < ids.size and rng.below(3) == 0 {
      order.remove(ids.remove(at))
    } else {
      ids.insert(at, order.insert(ids.get(at - 1)))
    }

    expect_same(order, ids)
  }
}

test "it still does when so many are added in one place that the labels get crowded" {
  var order = Order(), ids = List<Id>()
  percent = each(0, 1, 50, 99)
  for _ in 0..600 {
    at = ids.size * percent / 100
    ids.insert(at, order.insert(ids.get(at - 1)))
    expect_same(order, ids)
  }
}

test "an id is used again" {
  var order = Order()
  for _ in 0..10 { order.remove(order.insert(none)) }
  expect order.chain.id_limit() == 1
}
