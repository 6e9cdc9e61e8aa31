// A linked list of ids. They're small numbers, and are used again, so that they can index a list.

pub type Id = Size

pub type Direction = backward | forward

pub fn Direction.opposite(self) -> Direction {
  if self is :backward { :forward } else { :backward }
}

data Link { previous: Id?, next: Id?, is_used: Bool = true }

pub type Chain {
  links: List<Link> = [],
  unused: List<Id> = [],
  pub readonly first: Id? = none,
  pub readonly last: Id? = none,
  pub readonly ids: ProofOnly<List<Id>> = proof_only([]),
  ranks: ProofOnly<List<Int>> = proof_only([]),
}
  claim @ranks.size == @links.size, @ids.size + @unused.size == @links.size
  claim @first == @ids.first(), @last == @ids.last()
  claim every at, id in @ids { id < @ranks.size and @ranks[id] == at }
  claim every id, link in @links {
    if link.is_used {
      0 <= @ranks[id] < @ids.size and @ids[@ranks[id]] == id
    } else {
      @ranks[id] == -1
    }
  }
  claim are_linked(@links, @ids)
  claim every id in @unused { id < @links.size and not @links[id].is_used }
  claim every j in 0..@unused.size {
    every i in 0..j { @unused[i] != @unused[j] }
  }

pub fn Chain.new() -> Chain {
  claim result.ids.is_empty(), result.id_limit() == 0

  Chain {}
}

// Every id is less than this.
pub fn Chain.id_limit(self) -> Size { @links.size }

pub fn Chain.neighbor(self, id: Id, direction: Direction) -> Id? {
  claim @has(id), result == @ids.get(@rank(id) + direction.sign())

  link = @link(id)
  if direction is :backward { link.previous } else { link.next }
}

// Adds an id just after `previous`, or at the front if that's none.
pub fn Chain.insert(edit self, previous: Id?) -> Id {
  spec at = (old self).rank_after(previous)

  claim if previous is some(other) { (old self).has(other) }
  claim 0 <= at <= old @ids.size, @ids == (old @ids)[..at] + [result] + (old @ids)[at..]
  claim @adds(result, at, old self)
  claim result <= (old self).id_limit(), @id_limit() == max((old self).id_limit(), result + 1)

  next = if previous is some(other) { @link(other).next } else { @first }
  id = @unused.pop() else @links.size
  store(edit @links, id, Link { previous, next })
  if previous is some(other) { @links[other].next = id } else { @first = id }
  if next is some(other) { @links[other].previous = id } else { @last = id }
  @ids = proof_only(@ids[..at] + [id] + @ids[at..])
  @ranks = proof_only(
    range_list(0, @links.size).map(other => if other == id {
      at
    } else if @ranks[other] >= at {
      @ranks[other] + 1
    } else {
      @ranks[other]
    })
  )
  id
}

pub fn Chain.remove(edit self, id: Id) {
  spec at = (old self).rank(id)

  claim 0 <= at < old @ids.size, @ids == (old @ids)[..at] + (old @ids)[at + 1..]
  claim (old self).adds(id, at, self), @id_limit() == (old self).id_limit()

  Link { previous, next, .. } = @link(id)
  if previous is some(other) { @links[other].next = next } else { @first = next }
  if next is some(other) { @links[other].previous = previous } else { @last = previous }
  @links[id].is_used = false
  @unused.push(id)
  @ids = proof_only(@ids[..at] + @ids[at + 1..])
  @ranks = proof_only(
    @ranks.map(rank => if rank == at { -1 } else if rank > at { rank - 1 } else { rank })
  )
}

fn Chain.link(self, id: Id) -> Link {
  if @links.get(id) is some(link) and link.is_used { link } else { unknown_id() }
}

// Sets the item for a new id, in a list that has one for each id that was given out before.
pub fn store<T>(edit items: List<T>, id: Id, take item: T) {
  require id <= items.size

  if id == items.size { items.push(item) } else { items[id] = item }
}

pub fn unknown_id() -> never { panic("an id is only used while its entry is in the log") }

// The claims above are written in terms of these definitions, which are never compiled.

pub spec fn Direction.sign(self) -> Int {
  if self is :backward { -1 } else { 1 }
}

// The id's index in `ids`, or -1 if it isn't there.
pub spec fn Chain.rank(self, id: Int) -> Int {
  claim -1 <= result < @ids.size, result == -1 or @ids[result] == id

  @ranks.get(id) else -1
}

pub spec fn Chain.has(self, id: Int) -> Bool { @rank(id) >= 0 }

pub spec fn Chain.rank_after(self, previous: Id?) -> Int {
  if previous is some(id) { @rank(id) + 1 } else { 0 }
}

// Whether this is the other chain with one more id, at the index `at`.
pub spec fn Chain.adds(self, id: Int, at: Int, other: Chain) -> Bool {
  not other.has(id) and at >= 0 and @rank(id) == at and every each: Int {
    each == id or @rank(each) == other.rank(each) + if other.rank(each) >= at { 1 } else { 0 }
  }
}

// How many places beyond `from` an id lies, which is negative if it's on the other side.
pub spec fn Chain.offset(self, from: Int, direction: Direction, id: Int) -> Int {
  if direction is :backward { @rank(from) - @rank(id) } else { @rank(id) - @rank(from) }
}

// Whether a walk from `from` passes the id before it gets to `to`, or to the end if that's none.
pub spec fn Chain.passes(self, from: Id, direction: Direction, to: Id?, id: Id) -> Bool {
  @has(id)
    and @offset(from, direction, id) > 0
    and if to is some(stop) {
      @offset(from, direction, id) < @offset(from, direction, stop)
    }
}

spec fn are_linked(links: [Link], ids: [Id]) -> Bool {
  opaque

  every at, id in ids {
    id < links.size and links[id].previous == ids.get(at - 1) and links[id].next == ids.get(at + 1)
  }
}
