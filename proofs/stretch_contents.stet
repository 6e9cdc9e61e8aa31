// The lemmas that a stretch's originals stay accounted for when a pair merges, and when the stretch
// is split at a position.
part of stretch_contents

pub proof fn merge_keeps_accounts<Op: Owned>(
  before: Contents<Op>,
  after: Contents<Op>,
  meeting: Meeting,
  middle: [Entry<Op>],
  originals: [Int],
) {
  (earlier, point, later) = (meeting.earlier, meeting.point, meeting.later)
  entries = before.entries

  require 0 <= earlier < point <= later < entries.size, originals.size >= 2
  require identical(
    after.entries,
    entries[..earlier]
      + entries[earlier + 1..point]
      + middle
      + entries[point..later]
      + entries[later + 1..],
  )

  require every index: Int {
    originals.count_of(index)
      == entries[earlier].originals.count_of(index) + entries[later].originals.count_of(index)
  }

  require if middle.size == 0 {
    after.canceled == before.canceled + [originals]
  } else {
    middle.size == 1 and middle[0].originals == originals and after.canceled == before.canceled
  }

  claim after.keeps_accounts(before)

  prove every index: Int { after.listings(index) == before.listings(index) } by {
    listed_in_parts(entries, meeting, middle, index)
  }
}

spec fn listed<Op: Owned>(entries: [Entry<Op>], index: Int) -> Int {
  entries.sum(entry => entry.originals.count_of(index))
}

proof fn listed_in_parts<Op: Owned>(
  entries: [Entry<Op>],
  meeting: Meeting,
  middle: [Entry<Op>],
  index: Int,
) {
  (earlier, point, later) = (meeting.earlier, meeting.point, meeting.later)

  require 0 <= earlier < point <= later < entries.size

  claim listed(
    entries[..earlier]
      + entries[earlier + 1..point]
      + middle
      + entries[point..later]
      + entries[later + 1..],
    index,
  )
    == listed(entries, index)
      + listed(middle, index)
      - entries[earlier].originals.count_of(index)
      - entries[later].originals.count_of(index)

  (head, left) = (entries[..earlier], entries[earlier + 1..point])
  (right, tail) = (entries[point..later], entries[later + 1..])

  // The old entries, piece by piece.
  prove listed(entries, index)
      == listed(head, index)
        + listed(entries[earlier..earlier + 1], index)
        + listed(left, index)
        + listed(right, index)
        + listed(entries[later..later + 1], index)
        + listed(tail, index) by {
    listed_in_turn(entries, earlier, earlier + 1, index)
    listed_in_turn(entries, earlier + 1, point, index)
    listed_in_turn(entries, point, later, index)
    listed_in_turn(entries, later, later + 1, index)
    prove listed(entries, index) == listed(entries[..later + 1], index) + listed(tail, index)
  }

  prove listed(entries[earlier..earlier + 1], index) == entries[earlier].originals.count_of(index)
  prove listed(entries[later..later + 1], index) == entries[later].originals.count_of(index)

  // The new entries.
  prove listed(head + left + middle + right + tail, index)
    == listed(head, index)
      + listed(left, index)
      + listed(middle, index)
      + listed(right, index)
      + listed(tail, index)
}

proof fn listed_in_turn<Op: Owned>(entries: [Entry<Op>], from: Int, to: Int, index: Int) {
  require 0 <= from <= to <= entries.size
  claim listed(entries[..to], index)
    == listed(entries[..from], index) + listed(entries[from..to], index)
}

// Each part of a stretch is what the rules can make of its own originals.
pub proof fn split_keeps_record<Op: Owned>(
  whole: Contents<Op>,
  left: Contents<Op>,
  right: Contents<Op>,
  original: [Op],
  start: Int,
  position: Int,
  end: Int,
  rules: any Declares<Op>,
) {
  require 0 <= start <= position <= end <= original.size
  require untouched(original, start, end).becomes(rules, whole.ledger())
  require whole.accounts_for(original, start, end)
  require whole.is_split_into(left, right, position), not whole.crosses(position)
  claim untouched(original, start, position).becomes(rules, left.ledger())
  claim untouched(original, position, end).becomes(rules, right.ledger())
  claim left.accounts_for(original, start, position), right.accounts_for(original, position, end)

  (ledger, count) = (whole.ledger(), left.entries.size)
  ledger_crosses(whole, position)
  dividing.divides(rules, original, start, position, end, ledger)
  prove every at, entry in whole.entries {
    has_any_before(ledger.replaces[at], position) == has_any_before(entry.originals, position)
  }

  prove count == dividing.count_before(ledger.replaces, position)
  groups_divide(whole.canceled, position)
  prove identical(left.ledger(), dividing.left_of(ledger, position, count))
  prove identical(right.ledger(), dividing.right_of(ledger, position, count))

  prove every index: Int {
    whole.listings(index) == left.listings(index) + right.listings(index)
      and (if index < position { right.listings(index) } else { left.listings(index) }) == 0
  } by {
    // Importers whose operations are text need this step, so it mustn't be pruned.
    listings_divide(whole, left, right, position, index)
    unlisted(left, original, start, position, rules, index)
    unlisted(right, original, position, end, rules, index)
  }
}

pub proof fn ledger_crosses<Op: Owned>(contents: Contents<Op>, position: Int) {
  claim contents.ledger().crosses(position) == contents.crosses(position)

  prove every at, entry in contents.entries {
    straddles(contents.ledger().replaces[at], position) == straddles(entry.originals, position)
  } by {
    dividing.sorting_keeps_sides(entry.originals, position)
  }
}

// A stretch can only cross a position that's inside it.
pub proof fn crosses_only_inside<Op: Owned>(
  contents: Contents<Op>,
  original: [Op],
  start: Int,
  end: Int,
  rules: any Declares<Op>,
  position: Int,
) {
  require 0 <= start <= end <= original.size
  require untouched(original, start, end).becomes(rules, contents.ledger())
  claim if contents.crosses(position) { start < position < end }

  recording.stays_in_range(rules, original, start, end, contents.ledger())
}

// Our own proofs do without this, but those for operations that are text run out of search.
proof fn listings_divide<Op: Owned>(
  whole: Contents<Op>,
  left: Contents<Op>,
  right: Contents<Op>,
  position: Int,
  index: Int,
) {
  require whole.is_split_into(left, right, position)
  claim whole.listings(index) == left.listings(index) + right.listings(index)
}

proof fn unlisted<Op: Owned>(
  contents: Contents<Op>,
  original: [Op],
  start: Int,
  end: Int,
  rules: any Declares<Op>,
  index: Int,
) {
  require 0 <= start <= end <= original.size
  require untouched(original, start, end).becomes(rules, contents.ledger())
  claim start <= index < end or contents.listings(index) == 0

  recording.stays_in_range(rules, original, start, end, contents.ledger())
}

proof fn groups_divide(groups: [List<Int>], position: Int) {
  sorted = groups.map(group => ascending(group))

  claim groups_before(groups, position).map(group => ascending(group))
    == groups_before(sorted, position)
  claim groups_from(groups, position).map(group => ascending(group))
    == groups_from(sorted, position)

  if groups.last() is some(last) {
    groups_divide(groups[..groups.size - 1], position)
    dividing.sorting_keeps_sides(last, position)
  }
}
