// What a stretch holds, with keys or without: its entries and its canceled groups. A merge pools
// their originals, and protecting a position divides them.
import ./meaning {
  Declares, Ledger, Meeting, ascending, has_any_before, is_entry_for, straddles, times_listed,
  untouched,
}
import ./proofs/dividing { groups_before, groups_from }
import ./proofs/recording

part proofs/stretch_contents

pub data Entry<Op: Owned> {
  op: Op,
  // The indexes in the original log of those that it replaces, in no order.
  originals: List<Int>,
  // How many entries lay between this one and the last that it couldn't pass. That's only a hint
  // of where the search without keys should ask first, so a merge doesn't have to update it.
  gap_to_blocker: Size = 0,
} where originals.size >= 1

// Copies only the shorter list, or an operation that absorbs a long run would take quadratic time.
pub fn joined(take first: List<Int>, take second: List<Int>) -> List<Int> {
  claim result.size == first.size + second.size
  claim ascending(result) == ascending(ascending(first) + ascending(second))
  claim every index: Int {
    result.count_of(index) == first.count_of(index) + second.count_of(index)
  }

  var longer = first, shorter = second
  if longer.size < shorter.size { swap(edit longer, edit shorter) }
  longer.append(shorter)
  proof recording.pooling(old first, old second, longer)
  longer
}

pub fn starts_before(originals: [Int], position: Int) -> Bool {
  claim result == has_any_before(originals, position)

  originals.any(index => index < position)
}

pub fn spans(originals: [Int], position: Int) -> Bool {
  claim result == straddles(originals, position)

  starts_before(originals, position) and originals.any(index => index >= position)
}

// Removes and returns the entries from the position on. The list gives up its spare room, or each
// of many stretches could hold on to enough for the whole log.
pub fn split_off_entries<Op: Owned>(
  edit entries: List<Entry<Op>>,
  position: Int,
) -> List<Entry<Op>> {
  claim identical(old entries, entries + result), meet_at(entries, result, position)

  count = entries.find_where(entry => not starts_before(entry.originals, position))
  rest = entries.split_off(count else entries.size)
  entries.shrink_to_fit()
  rest
}

pub fn split_off_ahead<Op: Owned>(edit ahead: Deque<Entry<Op>>, position: Int) -> List<Entry<Op>> {
  claim identical(old ahead.items(), ahead.items() + result),
    meet_at(ahead.items(), result, position)

  var entries = replace(edit ahead, Deque()).into_list()
  rest = split_off_entries(edit entries, position)
  ahead = Deque.of(entries)
  rest
}

// Removes and returns the canceled groups from the position on, which may be anywhere in the list.
pub fn split_off_groups(edit groups: List<List<Int>>, position: Int) -> List<List<Int>> {
  claim groups == groups_before(old groups, position), result == groups_from(old groups, position)

  var rest = List<List<Int>>()
  all = groups.take()
  for group in take all {
    if starts_before(group, position) { groups.push(group) } else { rest.push(group) }
  }

  rest
}

// The claims above are written in terms of these definitions, which are never compiled.

// All that a stretch holds, wherever its searches have got to.
pub spec data Contents<Op: Owned> { entries: List<Entry<Op>>, canceled: List<List<Int>> }

pub spec fn Contents.ledger(self) -> Ledger<Op> {
  Ledger {
    log: @entries.map(entry => entry.op),
    replaces: @entries.map(entry => ascending(entry.originals)),
    canceled: @canceled.map(group => ascending(group)),
  }
}

// How many times an original is listed, by an entry or as canceled.
pub spec fn Contents.listings(self, index: Int) -> Int {
  @entries.sum(entry => entry.originals.count_of(index)) + times_listed(@canceled, index)
}

// Whether each entry replaces something, and one that replaces a single original is that original.
pub spec fn Contents.matches(self, original: [Op]) -> Bool {
  every entry in @entries { is_entry_for(entry.op, entry.originals, original) }
}

pub spec fn Contents.accounts_for(self, original: [Op], start: Int, end: Int) -> Bool {
  @matches(original) and every index: Int {
    @listings(index) == if start <= index < end { 1 } else { 0 }
  }
}

// Whether the same originals are listed, and only combining has made new entries.
pub spec fn Contents.keeps_accounts(self, before: Contents<Op>) -> Bool {
  (every index: Int { @listings(index) == before.listings(index) }) and every entry in @entries {
    entry.originals.size >= 2 or any other in before.entries {
      identical(other.op, entry.op) and other.originals == entry.originals
    }
  }
}

// Whether an entry or a canceled group has originals on both sides of the position.
pub spec fn Contents.crosses(self, position: Int) -> Bool {
  (any entry in @entries { straddles(entry.originals, position) })
    or any group in @canceled { straddles(group, position) }
}

pub spec fn Contents.is_split_into(
  self,
  left: Contents<Op>,
  right: Contents<Op>,
  position: Int,
) -> Bool {
  identical(@entries, left.entries + right.entries)
    and meet_at(left.entries, right.entries, position)
    and left.canceled == groups_before(@canceled, position)
    and right.canceled == groups_from(@canceled, position)
}

// Whether the position lies between the last of one list and the first of the other.
pub spec fn meet_at<Op: Owned>(left: [Entry<Op>], right: [Entry<Op>], position: Int) -> Bool {
  (if left.last() is some(entry) { has_any_before(entry.originals, position) })
    and if right.first() is some(entry) { not has_any_before(entry.originals, position) }
}
