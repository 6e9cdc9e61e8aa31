// The lemmas for putting the stretches together into a result.
part of compaction

// A result as it was before any stretch was appended, and after each.
spec data Joining<Op: Owned> { stages: List<Compacted<Op>> }

spec fn Joining.is_of(self, stretches: [Stretch<Op>]) -> Bool {
  @stages.size == stretches.size + 1
    and @stages[0].is_blank()
    and every at, part in stretches { @stages[at + 1].extends(@stages[at], part) }
}

spec fn Joining.ends_in(self, compacted: Compacted<Op>) -> Bool {
  last = @stages.last() else return false
  identical(compacted, Compacted { ..last, fates: compacted.fates })
}

spec fn Compacted.is_blank(self) -> Bool {
  @log.is_empty() and @replaces.is_empty() and @canceled.is_empty() and every position: Int {
    @positions.get(position) == if position == 0 { some(0) } else { none }
  }
}

spec fn Compacted.extends(self, before: Compacted<Op>, part: Stretch<Op>) -> Bool {
  identical(@ledger(), before.ledger().followed_by(part.ledger())) and every position: Int {
    @positions.get(position)
      == if position == part.end { some(@log.size) } else { before.positions.get(position) }
  }
}

// Whether this is a correct result for the originals before `end`.
spec fn Compacted.is_made_from(self, original: [Op], end: Int, rules: any Declares<Op>) -> Bool {
  0 <= end <= original.size
    and @is_reduction_of(original[..end], rules)
    and untouched(original, 0, end).becomes(rules, @ledger())
    and @respects_positions()
}

spec fn Compacted.crosses_as(self, stretches: [Stretch<Op>]) -> Bool {
  every position: Int {
    @ledger().crosses(position) == any part in stretches { part.contents().crosses(position) }
  }
}

proof fn by_joining<Op: Owned>(
  compacted: Compacted<Op>,
  stretches: [Stretch<Op>],
  joining: Joining<Op>,
) {
  require joining.is_of(stretches), joining.ends_in(compacted)
  claim compacted.is_joined_from(stretches)
}

proof fn joining_keeps_moves<Op: Owned>(
  compacted: Compacted<Op>,
  stretches: [Stretch<Op>],
  original: [Op],
  rules: any Declares<Op>,
) {
  require compacted.is_joined_from(stretches)
  require every at, part in stretches {
    part.is_made_from(original, covered_by(stretches, at), rules)
  }

  claim compacted.is_made_from(original, covered_by(stretches, stretches.size), rules)

  prove every joining: Joining<Op> {
    if joining.is_of(stretches) and joining.ends_in(compacted) {
      compacted.is_made_from(original, covered_by(stretches, stretches.size), rules)
    }
  } by {
    stage_keeps_moves(joining, stretches, stretches.size, original, rules)
  }
}

proof fn stage_keeps_moves<Op: Owned>(
  joining: Joining<Op>,
  stretches: [Stretch<Op>],
  count: Int,
  original: [Op],
  rules: any Declares<Op>,
) {
  require joining.is_of(stretches), 0 <= count <= stretches.size
  require every at, part in stretches {
    part.is_made_from(original, covered_by(stretches, at), rules)
  }

  decreases count
  claim joining.stages[count].is_made_from(original, covered_by(stretches, count), rules)

  after = joining.stages[count]
  if count > 0 {
    (before, start) = (joining.stages[count - 1], covered_by(stretches, count - 1))
    stage_keeps_moves(joining, stretches, count - 1, original, rules)
    sides_grow(before, after, original, start, stretches[count - 1], rules)
    reduction_grows(before, after, original, start, stretches[count - 1], rules)
  }
}

proof fn joining_keeps_merged<Op: Owned>(
  compacted: Compacted<Op>,
  stretches: [Stretch<Op>],
  original: [Op],
  rules: Rules<Op>,
  reach: Int,
) {
  require compacted.is_joined_from(stretches)
  require every at, part in stretches {
    part.is_made_from(original, covered_by(stretches, at), rules)
  }

  require every part in stretches { is_settled(rules, part.ops(), reach, part.ops().size) }
  claim compacted.is_fully_merged(rules, reach)

  prove every joining: Joining<Op> {
    if joining.is_of(stretches) and joining.ends_in(compacted) {
      compacted.is_fully_merged(rules, reach)
    }
  } by {
    stage_keeps_merged(joining, stretches, stretches.size, original, rules, reach)
  }
}

proof fn stage_keeps_merged<Op: Owned>(
  joining: Joining<Op>,
  stretches: [Stretch<Op>],
  count: Int,
  original: [Op],
  rules: Rules<Op>,
  reach: Int,
) {
  require joining.is_of(stretches), 0 <= count <= stretches.size
  require every at, part in stretches {
    part.is_made_from(original, covered_by(stretches, at), rules)
  }

  require every part in stretches { is_settled(rules, part.ops(), reach, part.ops().size) }
  decreases count
  claim joining.stages[count].is_fully_merged(rules, reach)

  if count > 0 {
    (before, after) = (joining.stages[count - 1], joining.stages[count])
    start = covered_by(stretches, count - 1)
    stage_keeps_moves(joining, stretches, count - 1, original, rules)
    stage_keeps_merged(joining, stretches, count - 1, original, rules, reach)
    merged_part_grows(before, after, start, stretches[count - 1], rules, reach)
  }
}

proof fn joining_keeps_crossings<Op: Owned>(compacted: Compacted<Op>, stretches: [Stretch<Op>]) {
  require compacted.is_joined_from(stretches)
  claim compacted.crosses_as(stretches)

  prove every joining: Joining<Op> {
    if joining.is_of(stretches) and joining.ends_in(compacted) { compacted.crosses_as(stretches) }
  } by {
    stage_keeps_crossings(joining, stretches, stretches.size)
  }
}

proof fn stage_keeps_crossings<Op: Owned>(
  joining: Joining<Op>,
  stretches: [Stretch<Op>],
  count: Int,
) {
  require joining.is_of(stretches), 0 <= count <= stretches.size
  decreases count
  claim joining.stages[count].crosses_as(stretches[..count])

  if count > 0 {
    stage_keeps_crossings(joining, stretches, count - 1)
    (before, part) = (joining.stages[count - 1].ledger(), stretches[count - 1].contents())
    prove every position: Int {
      joining.stages[count].ledger().crosses(position)
        == (before.crosses(position) or part.crosses(position))
    } by {
      stretch_contents.ledger_crosses(part, position)
    }
  }
}

proof fn reduction_grows<Op: Owned>(
  before: Compacted<Op>,
  after: Compacted<Op>,
  original: [Op],
  start: Int,
  part: Stretch<Op>,
  rules: any Declares<Op>,
) {
  require part.is_made_from(original, start, rules),
    before.is_reduction_of(original[..start], rules)
  require untouched(original, 0, start).becomes(rules, before.ledger())
  require identical(after.ledger(), before.ledger().followed_by(part.ledger()))
  require every position: Int {
    after.positions.get(position)
      == if position == part.end { some(after.log.size) } else { before.positions.get(position) }
  }

  claim after.is_reduction_of(original[..part.end], rules)
  claim untouched(original, 0, part.end).becomes(rules, after.ledger())

  (left, right) = (untouched(original, 0, start), untouched(original, start, part.end))
  recording.side_by_side(rules, left, before.ledger(), right, part.ledger())
  recording.reduces_log(rules, untouched(original, 0, part.end), after.ledger())
}

proof fn matches_grow<Op: Owned>(
  before: Compacted<Op>,
  after: Compacted<Op>,
  original: [Op],
  part: Stretch<Op>,
) {
  require before.matches(original), part.contents().matches(original)
  require identical(after.log, before.log + part.ops())
  require after.replaces == before.replaces + part.groups()
  claim after.matches(original)
}

proof fn sides_grow<Op: Owned>(
  before: Compacted<Op>,
  after: Compacted<Op>,
  original: [Op],
  start: Int,
  part: Stretch<Op>,
  rules: any Declares<Op>,
) {
  require part.is_made_from(original, start, rules),
    before.is_reduction_of(original[..start], rules)
  require untouched(original, 0, start).becomes(rules, before.ledger()), before.respects_positions()
  require identical(after.ledger(), before.ledger().followed_by(part.ledger()))
  require every position: Int {
    after.positions.get(position)
      == if position == part.end { some(after.log.size) } else { before.positions.get(position) }
  }

  claim after.respects_positions()

  recording.reduces_log(rules, untouched(original, 0, start), before.ledger())
  recording.stays_in_range(rules, original, 0, start, before.ledger())
  recording.stays_in_range(rules, original, start, part.end, part.ledger())
}

proof fn merged_part_grows<Op: Owned>(
  before: Compacted<Op>,
  after: Compacted<Op>,
  start: Int,
  part: Stretch<Op>,
  rules: Rules<Op>,
  reach: Int,
) {
  require before.is_fully_merged(rules, reach),
    is_settled(rules, part.ops(), reach, part.ops().size)
  require identical(after.log, before.log + part.ops()),
    before.positions.get(start) == before.log.size
  require every from, to in before.positions { after.positions.get(from) == to }
  claim after.is_fully_merged(rules, reach)

  size = before.log.size
  prove every meeting: Meeting {
    if meeting.later - meeting.earlier <= reach and is_allowed(rules, after.log, meeting) {
      any _, position in after.positions { meeting.earlier < position <= meeting.later }
    }
  } by {
    if meeting.earlier >= size {
      prove is_allowed(rules, part.ops(), Meeting {
        earlier: meeting.earlier - size,
        point: meeting.point - size,
        later: meeting.later - size,
      })
    }
  }
}

proof fn listed_are_in_range<Op: Owned>(compacted: Compacted<Op>, count: Int) {
  require compacted.lists_each_once(count)
  claim every group in compacted.replaces {
    every index in group { 0 <= index < count }
  } by {
    prove times_listed(compacted.replaces, index) >= 1
  }
}
