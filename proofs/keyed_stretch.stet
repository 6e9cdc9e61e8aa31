// The lemma about a merge within a stretch that has keys.
part of keyed_stretch

// The entries once a pair has met, and has been replaced by those in `middle`.
spec fn spliced<Op: Owned>(
  entries: [Entry<Op>],
  meeting: Meeting,
  middle: [Entry<Op>],
) -> [Entry<Op>] {
  require 0 <= meeting.earlier < meeting.point <= meeting.later < entries.size

  Meeting { earlier, point, later } = meeting
  entries[..earlier]
    + entries[earlier + 1..point]
    + middle
    + entries[point..later]
    + entries[later + 1..]
}

proof fn merge_is_recorded<Op: Owned, K: Key + Copy + Owned>(
  before: Contents<Op>,
  after: Contents<Op>,
  meeting: Meeting,
  middle: [Entry<Op>],
  originals: [Int],
  rules: KeyedRules<Op, K>,
) {
  require is_allowed(rules, before.ledger().log, meeting)

  (first, second) = (before.entries[meeting.earlier], before.entries[meeting.later])

  require identical(after.entries, spliced(before.entries, meeting, middle))
  require identical(middle.map(entry => entry.op), remainder(rules, first.op, second.op))
  require originals.size >= 2
  require ascending(originals)
    == ascending(ascending(first.originals) + ascending(second.originals))
  require every index: Int {
    originals.count_of(index) == first.originals.count_of(index) + second.originals.count_of(index)
  }

  require if middle.size == 0 {
    after.canceled == before.canceled + [originals]
  } else {
    middle[0].originals == originals and after.canceled == before.canceled
  }

  claim is_made_from(after, before, rules), after.entries.size < before.entries.size

  merge_keeps_accounts(before, after, meeting, middle, originals)
  recording.by_meeting(rules, before.ledger(), meeting)
  prove identical(after.ledger(), before.ledger().after(rules, meeting))
}
