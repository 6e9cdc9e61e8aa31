// A log that's indexed by key, so that the way from an entry to the next related one doesn't lead
// past all those between them.
import ./chain { Direction, Id, store, unknown_id }
import ./lane { Lane }
import ./order { Order }
import ./rules { Keys }
import ./stretch { Entry, Reach }

pub type KeyedLog<Op: Owned, K: Key + Copy + Owned> {
  pub readonly order: Order = Order(),
  // These two are indexed by id.
  slots: List<Entry<Op>?> = [],
  keys: List<Keys<K>> = [],
  lanes: Map<K, Lane> = Map(),
  // The entries that touch everything are only in this lane.
  everything: Lane = Lane(),
}

pub fn KeyedLog.new() -> KeyedLog<Op, K> { KeyedLog {} }

pub fn KeyedLog.op(self, id: Id) -> read Op {
  if id < @slots.size and @slots[id] is some(entry) { entry.op } else { unknown_id() }
}

// Adds an entry just after `previous`, or at the front if that's none.
pub fn KeyedLog.insert(edit self, previous: Id?, take entry: Entry<Op>, take keys: Keys<K>) -> Id {
  id = @order.insert(previous)
  match keys {
    :everything => @everything.add(id, @order)
    :only(listed) => for key in listed { @lanes.get_or_insert(key, Lane()).add(id, @order) }
  }

  store(edit @slots, id, entry)
  store(edit @keys, id, keys)
  id
}

pub fn KeyedLog.remove(edit self, id: Id) -> Entry<Op> {
  if id >= @slots.size { unknown_id() }
  match @keys[id] {
    :everything => @everything.remove(id, @order)
    :only(listed) => for key in listed {
      if edit @lanes.get(key) is some(ids) { ids.remove(id, @order) }
    }
  }

  @order.remove(id)
  @slots[id].take() else unknown_id()
}

// The first entry beyond `from` that's related to the entry `id`.
pub fn KeyedLog.next_related(self, id: Id, from: Id, direction: Direction) -> Id? {
  :only(listed) =
    (@keys.get(id) else unknown_id()) else return @order.chain.neighbor(from, direction)
  var nearest = @everything.next(from, direction, @order)
  for key in listed {
    if @lanes.get(key) is some(ids) {
      nearest = @order.nearer(nearest, ids.next(from, direction, @order), direction)
    }
  }

  nearest
}

// The first `count` entries beyond this one for each of its keys, and as many that touch
// everything. There are none if it touches everything itself.
pub fn KeyedLog.nearest_by_key(self, id: Id, direction: Direction, count: Reach) -> List<Id> {
  :only(listed) = (@keys.get(id) else unknown_id()) else return []
  var nearest = @everything.nearest(id, direction, count, @order)
  for key in listed {
    if @lanes.get(key) is some(ids) { nearest.append(ids.nearest(id, direction, count, @order)) }
  }

  nearest
}

pub fn KeyedLog.touches_everything(self, id: Id) -> Bool {
  (@keys.get(id) else unknown_id()) is :everything
}

pub fn KeyedLog.count_touching_everything(self) -> Size { @everything.size() }

pub fn KeyedLog.into_entries(take self) -> List<Entry<Op>> {
  var slots = take @slots, entries = List<Entry<Op>>(), next = @order.chain.first
  while next is some(id) {
    entries.push(slots[id].take() else unknown_id())
    next = @order.chain.neighbor(id, :forward)
  }

  entries
}
