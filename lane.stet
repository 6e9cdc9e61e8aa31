// Some of a log's ids, such as those that touch one key, in the order that they have in the log.
import ./chain { Chain, Direction, Id }
import ./order { Order }

// The ids are those behind and then those ahead. Edits are made between the two, so that one which
// is near the last doesn't shift the rest of a long lane.
pub type Lane { behind: List<Id> = [], ahead: Deque<Id> = Deque() }

pub fn Lane.new() -> Lane {
  claim result.ids().is_empty()

  Lane {}
}

// Does nothing if the id is here already.
pub fn Lane.add(edit self, id: Id, order: Order) {
  claim if (old self).follows(order.chain) and order.chain.has(id) {
    @follows(order.chain)
      and every other: Id { @has(other) == ((old self).has(other) or other == id) }
  }

  @split_at(@boundary(id, :forward, order))
  if @behind.last() != id { @behind.push(id) }
}

// Does nothing if the id isn't here. It has to be in the order still.
pub fn Lane.remove(edit self, id: Id, order: Order) {
  claim if (old self).follows(order.chain) and order.chain.has(id) {
    @follows(order.chain)
      and every other: Id { @has(other) == ((old self).has(other) and other != id) }
  }

  @split_at(@boundary(id, :forward, order))
  if @behind.last() == id { _ = @behind.pop() }
}

// The first id that lies beyond `from`, which needn't be in the lane itself.
pub fn Lane.next(self, from: Id, direction: Direction, order: Order) -> Id? {
  claim if result is some(id) { @has(id) }
  claim if @follows(order.chain) and order.chain.has(from) {
    (if result is some(id) { order.chain.offset(from, direction, id) > 0 }) and every other: Id {
      not (@has(other) and order.chain.passes(from, direction, result, other))
    }
  }

  boundary = @boundary(from, direction, order)
  at = if direction is :backward { boundary - 1 } else { boundary }
  if 0 <= at < @size() { @id_at(at) } else { none }
}

// As many as `count` of the ids that lie just beyond `from`, in no particular order.
pub fn Lane.nearest(self, from: Id, direction: Direction, count: Int, order: Order) -> List<Id> {
  require count >= 0

  boundary = @boundary(from, direction, order)
  taken = min(count, if direction is :backward { boundary } else { @size() - boundary })
  start = if direction is :backward { boundary - taken } else { boundary }
  List.filled_by(taken, at => @id_at(start + at))
}

pub fn Lane.size(self) -> Size { @behind.size + @ahead.size }

fn Lane.id_at(self, at: Int) -> Id {
  require 0 <= at < @size()

  if at < @behind.size { @behind[at] } else { @ahead[at - @behind.size] }
}

// The index that divides the ids which lie beyond `from` from the rest.
fn Lane.boundary(self, from: Id, direction: Direction, order: Order) -> Size {
  spec limit = order.chain.rank(from) + if direction is :forward { 1 } else { 0 }

  claim result <= @size()
  claim if @follows(order.chain) and order.chain.has(from) {
    every at, id in @ids() { (at < result) == (order.chain.rank(id) < limit) }
  }

  var low = 0, high = @size()
  while low < high {
    invariant if @follows(order.chain) and order.chain.has(from) {
      every at, other in @ids() {
        if order.chain.rank(other) < limit { at < high } else { at >= low }
      }
    }

    middle = (low + high) / 2
    id = @id_at(middle)
    if order.is_before(id, from) or (id == from and direction is :forward) {
      low = middle + 1
    } else {
      high = middle
    }
  }

  low
}

fn Lane.split_at(edit self, at: Size) {
  require at <= @size()
  claim @ids() == (old self).ids(), @behind.size == at

  while @behind.size > at { @ahead.push_front(@behind.remove(@behind.size - 1)) }
  while @behind.size < at and @ahead.pop_front() is some(id) { @behind.push(id) }
}

// The claims above are written in terms of these definitions, which are never compiled.

pub spec fn Lane.ids(self) -> [Id] { @behind + @ahead.items() }

pub spec fn Lane.has(self, id: Id) -> Bool { @ids().has(id) }

// Whether its ids are all in the chain, and in the same order.
pub spec fn Lane.follows(self, all: Chain) -> Bool {
  opaque

  every j, id in @ids() {
    all.has(id) and every i in 0..j { all.rank(@ids()[i]) < all.rank(id) }
  }
}

pub proof fn follows_without(ids: Lane, longer: Chain, shorter: Chain, id: Id) {
  require longer.adds(id, longer.rank(id), shorter)
  claim ids.follows(shorter) == (ids.follows(longer) and not ids.has(id))
}
