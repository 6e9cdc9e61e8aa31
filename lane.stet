// Some of a log's ids, such as those that touch one key, in the order that they have in the log.
import ./chain { Chain, Direction, Id }
import ./order { Order }

// A block that gets this long is split in two.
const full_block = 512

// The ids are kept in blocks, so that an edit doesn't shift the rest of a long lane. The last block
// stands apart, since most lanes have no other.
pub type Lane { earlier: List<List<Id>> = [], last: List<Id> = [] }

// An index in one of the blocks, or just past the end of the last.
data Place { block: Size, at: Size }

pub fn Lane.new() -> Lane {
  claim result.is_empty()

  Lane {}
}

pub fn Lane.is_empty(self) -> Bool { @earlier.is_empty() and @last.is_empty() }

// Does nothing if the id is here already.
pub fn Lane.add(edit self, id: Id, order: Order) {
  claim if (old self).follows(order.chain) and order.chain.has(id) {
    @follows(order.chain)
      and every other: Id { @has(other) == ((old self).has(other) or other == id) }
  }

  Place { block, at } = @boundary(id, :backward, order)
  edit ids = @block(block)
  if ids.get(at) == id { return }
  ids.insert(at, id)
  if ids.size >= full_block { @split(block) }
}

// Does nothing if the id isn't here. It has to be in the order still.
pub fn Lane.remove(edit self, id: Id, order: Order) {
  claim if (old self).follows(order.chain) and order.chain.has(id) {
    @follows(order.chain)
      and every other: Id { @has(other) == ((old self).has(other) and other != id) }
  }

  Place { block, at } = @boundary(id, :backward, order)
  edit ids = @block(block)
  if ids.get(at) != id { return }
  _ = ids.remove(at)
  if ids.is_empty() and block < @earlier.size { _ = @earlier.remove(block) }
}

// The first id that lies beyond `from`, which needn't be in the lane itself.
pub fn Lane.next(self, from: Id, direction: Direction, order: Order) -> Id? {
  claim if result is some(id) { @has(id) }
  claim if @follows(order.chain) and order.chain.has(from) {
    (if result is some(id) { order.chain.offset(from, direction, id) > 0 }) and every other: Id {
      not (@has(other) and order.chain.passes(from, direction, result, other))
    }
  }

  if @is_empty() { return none }
  Place { block, at } = @boundary(from, direction, order)
  if direction is :forward { return @block(block).get(at) }
  if at > 0 { @block(block)[at - 1] } else { (try @earlier.get(block - 1)).last() }
}

// As many as `count` of the ids that lie just beyond `from`, in the order of the log.
pub fn Lane.nearest(self, from: Id, direction: Direction, count: Int, order: Order) -> List<Id> {
  require count >= 0

  Place { block, at } = @boundary(from, direction, order)
  if direction is :forward {
    var ids = copy @block(block)[at..].first_items(count)
    for later in block + 1..=@earlier.size {
      if ids.size >= count { break }
      ids.extend(@block(later).first_items(count - ids.size))
    }

    return ids
  }

  var ids = @block(block)[..at].last_items(count).reversed()
  for more in reverse @earlier[..block] {
    if ids.size >= count { break }
    ids.append(more.last_items(count - ids.size).reversed())
  }

  ids.reverse()
  ids
}

fn Lane.block(self, block: Size) -> edit List<Id> {
  if block < @earlier.size { @earlier[block] } else { @last }
}

// The place that divides the ids which lie beyond `from` from the rest.
inline fn Lane.boundary(self, from: Id, direction: Direction, order: Order) -> Place {
  spec limit = order.chain.rank(from) + if direction is :forward { 1 } else { 0 }

  claim result.block <= @earlier.size, result.at <= @block(result.block).size
  claim if @follows(order.chain) and order.chain.has(from) {
    (result.block == @earlier.size or result.at < @block(result.block).size)
      and every block, ids in @blocks() {
        every at, id in ids {
          (block < result.block or (block == result.block and at < result.at))
            == (order.chain.rank(id) < limit)
        }
      }
  }

  // Most of the work is near the end of the log.
  block = if @earlier.last() is some(ids) and not all_precede(ids, from, direction, order) {
    @earlier.partition_point(each => all_precede(each, from, direction, order))
  } else {
    @earlier.size
  }

  Place { block, at: count_preceding(@block(block), from, direction, order) }
}

// With `partition_point` here, a log on one key took a third longer.
inline fn count_preceding(block: [Id], from: Id, direction: Direction, order: Order) -> Size {
  spec ids = order.chain
  spec limit = ids.rank(from) + if direction is :forward { 1 } else { 0 }
  spec are_known = ids.has(from) and every id in block { ids.has(id) }

  claim result <= block.size
  claim if are_known and result > 0 { ids.rank(block[result - 1]) < limit }
  claim if are_known and result < block.size { ids.rank(block[result]) >= limit }

  var low = 0, high = block.size
  while low < high {
    middle = (low + high) / 2
    if precedes(block[middle], from, direction, order) { low = middle + 1 } else { high = middle }
  }

  low
}

// Whether an id comes before the place where a walk from `from` starts.
inline fn precedes(id: Id, from: Id, direction: Direction, order: Order) -> Bool {
  order.is_before(id, from) or (id == from and direction is :forward)
}

inline fn all_precede(block: [Id], from: Id, direction: Direction, order: Order) -> Bool {
  block.last() is some(id) and precedes(id, from, direction, order)
}

fn Lane.split(edit self, block: Size) {
  require block <= @earlier.size, @block(block).size >= full_block
  claim every id: Id { @has(id) == (old self).has(id) }
  claim every all: Chain {
    if (old self).follows(all) { @follows(all) }
  }

  second_half = @block(block).split_off(full_block / 2)
  first_half = replace(edit @block(block), second_half)
  @earlier.insert(block, first_half)
}

// The claims above are written in terms of these definitions, which are never compiled.

spec fn Lane.blocks(self) -> [List<Id>] { @earlier + [@last] }

pub spec fn Lane.has(self, id: Id) -> Bool {
  any ids in @blocks() { ids.has(id) }
}

// Whether its ids are all in the chain, and in the same order. Only the last block may be empty.
pub spec fn Lane.follows(self, all: Chain) -> Bool {
  opaque

  (every ids in @earlier { not ids.is_empty() }) and every block, ids in @blocks() {
    every j, id in ids {
      all.has(id)
        and (every i in 0..j { all.rank(ids[i]) < all.rank(id) })
        and every before in 0..block {
          every other in @earlier[before] { all.rank(other) < all.rank(id) }
        }
    }
  }
}

pub proof fn follows_without(ids: Lane, longer: Chain, shorter: Chain, id: Id) {
  require longer.adds(id, longer.rank(id), shorter)
  claim ids.follows(shorter) == (ids.follows(longer) and not ids.has(id))
}
