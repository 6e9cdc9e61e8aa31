// The lemmas about a merge within a stretch.
part of stretch

pub proof fn merge_keeps_accounts<Op: Owned>(
  before: Contents<Op>,
  after: Contents<Op>,
  meeting: Meeting,
  middle: [Entry<Op>],
  originals: [Int],
) {
  (earlier, point, later) = (meeting.earlier, meeting.point, meeting.later)
  entries = before.entries

  require 0 <= earlier < point <= later < entries.size, originals.size >= 2
  require identical(
    after.entries,
    entries[..earlier]
      + entries[earlier + 1..point]
      + middle
      + entries[point..later]
      + entries[later + 1..],
  )

  require every index: Int {
    originals.count_of(index)
      == entries[earlier].originals.count_of(index) + entries[later].originals.count_of(index)
  }

  require if middle.size == 0 {
    after.canceled == before.canceled + [originals]
  } else {
    middle.size == 1 and middle[0].originals == originals and after.canceled == before.canceled
  }

  claim after.keeps_accounts(before)

  prove every index: Int { after.listings(index) == before.listings(index) } by {
    listed_in_parts(entries, meeting, middle, index)
  }
}

spec fn listed<Op: Owned>(entries: [Entry<Op>], index: Int) -> Int {
  entries.sum(entry => entry.originals.count_of(index))
}

proof fn listed_in_parts<Op: Owned>(
  entries: [Entry<Op>],
  meeting: Meeting,
  middle: [Entry<Op>],
  index: Int,
) {
  (earlier, point, later) = (meeting.earlier, meeting.point, meeting.later)

  require 0 <= earlier < point <= later < entries.size

  claim listed(
    entries[..earlier]
      + entries[earlier + 1..point]
      + middle
      + entries[point..later]
      + entries[later + 1..],
    index,
  )
    == listed(entries, index)
      + listed(middle, index)
      - entries[earlier].originals.count_of(index)
      - entries[later].originals.count_of(index)

  (head, left) = (entries[..earlier], entries[earlier + 1..point])
  (right, tail) = (entries[point..later], entries[later + 1..])

  // The old entries, piece by piece.
  prove listed(entries, index)
      == listed(head, index)
        + listed(entries[earlier..earlier + 1], index)
        + listed(left, index)
        + listed(right, index)
        + listed(entries[later..later + 1], index)
        + listed(tail, index) by {
    listed_in_turn(entries, earlier, earlier + 1, index)
    listed_in_turn(entries, earlier + 1, point, index)
    listed_in_turn(entries, point, later, index)
    listed_in_turn(entries, later, later + 1, index)
    prove listed(entries, index) == listed(entries[..later + 1], index) + listed(tail, index)
  }

  prove listed(entries[earlier..earlier + 1], index) == entries[earlier].originals.count_of(index)
  prove listed(entries[later..later + 1], index) == entries[later].originals.count_of(index)

  // The new entries.
  prove listed(head + left + middle + right + tail, index)
    == listed(head, index)
      + listed(left, index)
      + listed(middle, index)
      + listed(right, index)
      + listed(tail, index)
}

proof fn listed_in_turn<Op: Owned>(entries: [Entry<Op>], from: Int, to: Int, index: Int) {
  require 0 <= from <= to <= entries.size
  claim listed(entries[..to], index)
    == listed(entries[..from], index) + listed(entries[from..to], index)
}
