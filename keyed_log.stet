// A log that's indexed by key, so that the way from an entry to the next related one doesn't lead
// past all those between them.
import ./chain { Direction, Id, store, unknown_id }
import ./lane { Lane, follows_without }
import ./meaning { has_any_before, keys_of, overlap, straddles }
import ./order { Order }
import ./rules { KeyedRules, Keys, Reach }
import ./stretch_contents { Entry, spans, starts_before }

pub type KeyedLog<Op: Owned, K: Key + Copy + Owned> {
  pub readonly order: Order = Order(),
  // These two are indexed by id.
  slots: List<Entry<Op>?> = [],
  keys: List<Keys<K>> = [],
  lanes: Map<K, Lane> = Map(),
  // The entries that touch everything are only in this lane.
  everything: Lane = Lane(),
  pub readonly entries: ProofOnly<List<Entry<Op>>> = proof_only([]),
}
  claim @slots.size == @keys.size, @keys.size == @order.chain.id_limit()
  claim @entries.size == @order.chain.ids.size
  claim every id, slot in @slots { identical(slot, @entries.get(@order.chain.rank(id))) }
  claim @everything.follows(@order.chain)
  claim every id: Id {
    @everything.has(id) == (@order.chain.has(id) and @keys.get(id) is some(:everything))
  }
  claim every _, ids in @lanes { ids.follows(@order.chain) }
  claim every key: K {
    every id: Id {
      is_in_lane(@lanes, key, id) == (@order.chain.has(id) and lists(@keys, id, key))
    }
  }

pub fn KeyedLog.new() -> KeyedLog<Op, K> {
  claim result.entries.is_empty()

  KeyedLog {}
}

pub fn KeyedLog.op(self, id: Id) -> read Op {
  claim @entries.get(@order.chain.rank(id)) is some(entry) and identical(result, entry.op)

  if id < @slots.size and @slots[id] is some(entry) { entry.op } else { unknown_id() }
}

// Adds an entry just after `previous`, or at the front if that's none.
pub fn KeyedLog.insert(edit self, previous: Id?, take entry: Entry<Op>, take keys: Keys<K>) -> Id {
  spec before = old @order.chain
  spec at = before.rank_after(previous)

  claim identical(@entries, (old @entries)[..at] + [entry] + (old @entries)[at..])
  claim @order.chain.adds(result, at, before)
  claim every other: Id {
    identical(@keys_at(other), if other == result { some(keys) } else { (old self).keys_at(other) })
  }

  id = @order.insert(previous)
  proof follows_without(@everything, @order.chain, before, id)
  prove every _, ids in @lanes { ids.follows(@order.chain) } by {
    follows_without(ids, @order.chain, before, id)
  }

  match keys {
    :everything => @everything.add(id, @order)
    :only(listed) => for done, key in listed {
      invariant every _, ids in @lanes { ids.follows(@order.chain) }
      invariant every each: K {
        every other: Id {
          is_in_lane(@lanes, each, other)
            == (is_in_lane(old @lanes, each, other) or (other == id and listed[..done].has(each)))
        }
      }

      @lanes.get_or_insert(key, Lane()).add(id, @order)
    }
  }

  @entries = proof_only(@entries[..at] + [entry] + @entries[at..])
  store(edit @slots, id, entry)
  store(edit @keys, id, keys)
  id
}

pub fn KeyedLog.remove(edit self, id: Id) -> Entry<Op> {
  spec before = old @order.chain
  spec at = before.rank(id)

  claim 0 <= at < old @entries.size, identical(result, (old @entries)[at])
  claim identical(@entries, (old @entries)[..at] + (old @entries)[at + 1..])
  claim before.adds(id, at, @order.chain)
  claim every other: Id { identical(@keys_at(other), (old self).keys_at(other)) }

  if id >= @slots.size { unknown_id() }
  entry = @slots[id].take() else unknown_id()
  match @keys[id] {
    :everything => @everything.remove(id, @order)
    :only(listed) => for done, key in listed {
      invariant every _, ids in @lanes { ids.follows(before) }
      invariant every each: K {
        every other: Id {
          is_in_lane(@lanes, each, other)
            == (is_in_lane(old @lanes, each, other)
              and not (other == id and listed[..done].has(each)))
        }
      }

      if edit @lanes.get(key) is some(ids) { ids.remove(id, @order) }
    }
  }

  @order.remove(id)
  proof follows_without(@everything, before, @order.chain, id)
  prove every key, ids in @lanes { ids.follows(@order.chain) } by {
    prove not is_in_lane(@lanes, key, id)
    follows_without(ids, before, @order.chain, id)
  }

  @entries = proof_only(@entries[..at] + @entries[at + 1..])
  entry
}

// The first entry beyond `from` that's related to the entry `id`.
pub fn KeyedLog.next_related(self, id: Id, from: Id, direction: Direction) -> Id? {
  spec all = @order.chain

  claim if all.has(from) and result is some(next) {
    all.has(next) and all.offset(from, direction, next) > 0 and @relates(id, next)
  }

  claim if all.has(from) {
    every other: Id {
      not (all.passes(from, direction, result, other) and @relates(id, other))
    }
  }

  :only(listed) =
    (@keys.get(id) else unknown_id()) else return @order.chain.neighbor(from, direction)
  var nearest = @everything.next(from, direction, @order)
  for done, key in listed {
    invariant if all.has(from) and nearest is some(next) {
      all.has(next) and all.offset(from, direction, next) > 0 and @relates(id, next)
    }

    invariant every other: Id {
      if all.has(from) and all.passes(from, direction, nearest, other) {
        not @everything.has(other)
          and every each in listed[..done] { not is_in_lane(@lanes, each, other) }
      }
    }

    if @lanes.get(key) is some(ids) {
      nearest = @order.nearer(nearest, ids.next(from, direction, @order), direction)
    }
  }

  nearest
}

// The first `count` entries beyond this one for each of its keys, and as many that touch
// everything. There are none if it touches everything itself.
pub fn KeyedLog.nearest_by_key(self, id: Id, direction: Direction, count: Reach) -> List<Id> {
  :only(listed) = (@keys.get(id) else unknown_id()) else return []
  var nearest = @everything.nearest(id, direction, count, @order)
  for key in listed {
    if @lanes.get(key) is some(ids) { nearest.append(ids.nearest(id, direction, count, @order)) }
  }

  nearest
}

pub fn KeyedLog.touches_everything(self, id: Id) -> Bool {
  (@keys.get(id) else unknown_id()) is :everything
}

pub fn KeyedLog.is_before(self, id: Id, position: Int) -> Bool {
  claim @entries.get(@order.chain.rank(id)) is some(entry)
    and result == has_any_before(entry.originals, position)

  if id < @slots.size and @slots[id] is some(entry) {
    starts_before(entry.originals, position)
  } else {
    unknown_id()
  }
}

pub fn KeyedLog.has_crossed(self, position: Int) -> Bool {
  claim result == any entry in @entries { straddles(entry.originals, position) }

  prove every at, entry in @entries { identical(@slots[@order.chain.ids[at]], some(entry)) }
  @slots.any(slot => slot is some(entry) and spans(entry.originals, position))
}

pub fn KeyedLog.into_entries(take self) -> List<Entry<Op>> {
  claim identical(result, @entries)

  spec all = @order.chain
  spec expected = @entries
  var slots = take @slots, entries = List<Entry<Op>>(), next = @order.chain.first
  while next is some(id) {
    // The entries so far are the start of the log, and the rest are still in their slots.
    invariant entries.size <= expected.size, identical(entries, expected[..entries.size])
    invariant next == all.ids.get(entries.size), slots.size == all.id_limit()
    invariant every other, slot in slots {
      if all.rank(other) >= entries.size { identical(slot, expected.get(all.rank(other))) }
    }

    decreases slots.size - entries.size

    entries.push(slots[id].take() else unknown_id())
    next = @order.chain.neighbor(id, :forward)
  }

  entries
}

// The claims above are written in terms of these definitions, which are never compiled.

pub spec fn KeyedLog.keys_at(self, id: Id) -> Keys<K>? { @keys.get(id) }

pub spec fn KeyedLog.relates(self, id: Id, other: Id) -> Bool {
  @keys_at(id) is some(first) and @keys_at(other) is some(second) and overlap(first, second)
}

// Whether each entry has the keys that the key function gives for it.
pub spec fn KeyedLog.is_keyed_by(self, rules: KeyedRules<Op, K>) -> Bool {
  every id: Id {
    if @entries.get(@order.chain.rank(id)) is some(entry) {
      @keys_at(id) is not none and identical(keys_of(rules, entry.op), @keys_at(id))
    }
  }
}

spec fn is_in_lane<K: Key>(lanes: Map<K, Lane>, key: K, id: Id) -> Bool {
  lanes.get(key) is some(ids) and ids.has(id)
}

spec fn lists<K: Key>(keys: [Keys<K>], id: Id, key: K) -> Bool {
  keys.get(id) is some(:only(listed)) and listed.has(key)
}
