// The lemmas for putting the stretches together into a result.
part of compaction

proof fn reduction_grows<Op: Owned>(
  before: Compacted<Op>,
  after: Compacted<Op>,
  original: [Op],
  start: Int,
  part: Stretch<Op>,
  rules: Rules<Op>,
) {
  require part.stands_for(original, start, rules), before.is_reduction_of(original[..start], rules)
  require untouched(original, 0, start).becomes(rules, before.ledger())
  require identical(after.ledger(), before.ledger().followed_by(part.ledger()))
  require every position: Int {
    after.positions.get(position)
      == if position == part.end { some(after.log.size) } else { before.positions.get(position) }
  }

  claim after.is_reduction_of(original[..part.end], rules)
  claim untouched(original, 0, part.end).becomes(rules, after.ledger())

  (left, right) = (untouched(original, 0, start), untouched(original, start, part.end))
  recording.side_by_side(rules, left, before.ledger(), right, part.ledger())
  recording.reduces_log(rules, untouched(original, 0, part.end), after.ledger())
}

proof fn matches_grow<Op: Owned>(
  before: Compacted<Op>,
  after: Compacted<Op>,
  original: [Op],
  part: Stretch<Op>,
) {
  require before.matches(original), part.matches(original)
  require identical(after.log, before.log + part.ops())
  require after.replaces == before.replaces + part.groups()
  claim after.matches(original)
}

proof fn sides_grow<Op: Owned>(
  before: Compacted<Op>,
  after: Compacted<Op>,
  original: [Op],
  start: Int,
  part: Stretch<Op>,
  rules: Rules<Op>,
) {
  require part.stands_for(original, start, rules), before.is_reduction_of(original[..start], rules)
  require untouched(original, 0, start).becomes(rules, before.ledger()), before.respects_positions()
  require identical(after.ledger(), before.ledger().followed_by(part.ledger()))
  require every position: Int {
    after.positions.get(position)
      == if position == part.end { some(after.log.size) } else { before.positions.get(position) }
  }

  claim after.respects_positions()

  recording.reduces_log(rules, untouched(original, 0, start), before.ledger())
  recording.stays_in_range(rules, original, 0, start, before.ledger())
  recording.stays_in_range(rules, original, start, part.end, part.ledger())
}

proof fn merged_part_grows<Op: Owned>(
  before: Compacted<Op>,
  after: Compacted<Op>,
  start: Int,
  part: Stretch<Op>,
  rules: Rules<Op>,
  reach: Int,
) {
  require before.is_fully_merged(rules, reach),
    is_settled(rules, part.ops(), reach, part.ops().size)
  require identical(after.log, before.log + part.ops()),
    before.positions.get(start) == before.log.size
  require every from, to in before.positions { after.positions.get(from) == to }
  claim after.is_fully_merged(rules, reach)

  size = before.log.size
  prove every meeting: Meeting {
    if meeting.later - meeting.earlier <= reach and is_allowed(rules, after.log, meeting) {
      any _, position in after.positions { meeting.earlier < position <= meeting.later }
    }
  } by {
    if meeting.earlier >= size {
      prove is_allowed(rules, part.ops(), Meeting {
        earlier: meeting.earlier - size,
        point: meeting.point - size,
        later: meeting.later - size,
      })
    }
  }
}

proof fn listed_are_in_range<Op: Owned>(compacted: Compacted<Op>, count: Int) {
  require compacted.lists_each_once(count)
  claim every group in compacted.replaces {
    every index in group { 0 <= index < count }
  } by {
    prove times_listed(compacted.replaces, index) >= 1
  }
}
