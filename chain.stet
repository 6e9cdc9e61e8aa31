// A linked list of ids. They're small numbers, and are used again, so that they can index a list.

pub type Id = Size

pub type Direction = backward | forward

pub fn Direction.opposite(self) -> Direction {
  if self is :backward { :forward } else { :backward }
}

data Link { previous: Id?, next: Id?, is_used: Bool = true }

pub type Chain {
  links: List<Link> = [],
  unused: List<Id> = [],
  pub readonly first: Id? = none,
  pub readonly last: Id? = none,
}

pub fn Chain.new() -> Chain { Chain {} }

// Every id is less than this.
pub fn Chain.id_limit(self) -> Size { @links.size }

pub fn Chain.neighbor(self, id: Id, direction: Direction) -> Id? {
  link = @link(id)
  if direction is :backward { link.previous } else { link.next }
}

// Adds an id just after `previous`, or at the front if that's none.
pub fn Chain.insert(edit self, previous: Id?) -> Id {
  next = if previous is some(other) { @link(other).next } else { @first }
  id = @unused.pop() else @links.size
  store(edit @links, id, Link { previous, next })
  if previous is some(other) { @links[other].next = id } else { @first = id }
  if next is some(other) { @links[other].previous = id } else { @last = id }
  id
}

pub fn Chain.remove(edit self, id: Id) {
  Link { previous, next, .. } = @link(id)
  if previous is some(other) { @links[other].next = next } else { @first = next }
  if next is some(other) { @links[other].previous = previous } else { @last = previous }
  @links[id].is_used = false
  @unused.push(id)
}

fn Chain.link(self, id: Id) -> Link {
  if @links.get(id) is some(link) and link.is_used { link } else { unknown_id() }
}

// Sets the item for a new id, in a list that has one for each id that was given out before.
pub fn store<T>(edit items: List<T>, id: Id, take item: T) {
  require id <= items.size

  if id == items.size { items.push(item) } else { items[id] = item }
}

pub fn unknown_id() -> never { panic("an id is only used while its entry is in the log") }
