// Some of a log's ids, such as those that touch one key, in the order that they have in the log.
import ./chain { Direction, Id }
import ./order { Order }

// The ids are those behind and then those ahead. Edits are made between the two, so that one which
// is near the last doesn't shift the rest of a long lane.
pub type Lane { behind: List<Id> = [], ahead: Deque<Id> = Deque() }

pub fn Lane.new() -> Lane { Lane {} }

// Does nothing if the id is here already.
pub fn Lane.add(edit self, id: Id, order: Order) {
  @split_at(@boundary(id, :forward, order))
  if @behind.last() != id { @behind.push(id) }
}

// Does nothing if the id isn't here. It has to be in the order still.
pub fn Lane.remove(edit self, id: Id, order: Order) {
  @split_at(@boundary(id, :forward, order))
  if @behind.last() == id { _ = @behind.pop() }
}

// The first id that lies beyond `from`, which needn't be in the lane itself.
pub fn Lane.next(self, from: Id, direction: Direction, order: Order) -> Id? {
  boundary = @boundary(from, direction, order)
  at = if direction is :backward { boundary - 1 } else { boundary }
  if 0 <= at < @size() { @id_at(at) } else { none }
}

// As many as `count` of the ids that lie just beyond `from`, in no particular order.
pub fn Lane.nearest(self, from: Id, direction: Direction, count: Int, order: Order) -> List<Id> {
  require count >= 0

  boundary = @boundary(from, direction, order)
  taken = min(count, if direction is :backward { boundary } else { @size() - boundary })
  start = if direction is :backward { boundary - taken } else { boundary }
  List.filled_by(taken, at => @id_at(start + at))
}

pub fn Lane.size(self) -> Size { @behind.size + @ahead.size }

fn Lane.id_at(self, at: Int) -> Id {
  require 0 <= at < @size()

  if at < @behind.size { @behind[at] } else { @ahead[at - @behind.size] }
}

// The index that divides the ids which lie beyond `from` from the rest.
fn Lane.boundary(self, from: Id, direction: Direction, order: Order) -> Size {
  claim result <= @size()

  var low = 0, high = @size()
  while low < high {
    middle = (low + high) / 2
    id = @id_at(middle)
    if order.is_before(id, from) or (id == from and direction is :forward) {
      low = middle + 1
    } else {
      high = middle
    }
  }

  low
}

fn Lane.split_at(edit self, at: Size) {
  require at <= @size()

  while @behind.size > at { @ahead.push_front(@behind.remove(@behind.size - 1)) }
  while @behind.size < at and @ahead.pop_front() is some(id) { @behind.push(id) }
}
