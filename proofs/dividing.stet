// If no merge has crossed a position, then each was made on one side of it. So the two sides are
// what they could have become if it had been protected all along.
import ../meaning {
  Declares, History, Ledger, Meeting, ascending, has_any_before, has_any_from, is_allowed,
  straddles, untouched,
}
import ./recording

// How many entries come before the position.
pub spec fn count_before(replaces: [List<Int>], position: Int) -> Int {
  replaces.find_where(group => not has_any_before(group, position)) else replaces.size
}

// Whether the first `count` entries are wholly before the position, and the rest wholly after it.
pub spec fn is_divided(replaces: [List<Int>], position: Int, count: Int) -> Bool {
  0 <= count <= replaces.size and every at, group in replaces {
    has_any_before(group, position) == (at < count)
      and has_any_from(group, position) == (at >= count)
  }
}

pub spec fn groups_before(groups: [List<Int>], position: Int) -> [List<Int>] {
  groups.filter(group => has_any_before(group, position))
}

pub spec fn groups_from(groups: [List<Int>], position: Int) -> [List<Int>] {
  groups.filter(group => not has_any_before(group, position))
}

pub spec fn left_of<Op: Owned>(ledger: Ledger<Op>, position: Int, count: Int) -> Ledger<Op> {
  require 0 <= count <= ledger.log.size == ledger.replaces.size

  Ledger {
    log: ledger.log[..count],
    replaces: ledger.replaces[..count],
    canceled: groups_before(ledger.canceled, position),
  }
}

pub spec fn right_of<Op: Owned>(ledger: Ledger<Op>, position: Int, count: Int) -> Ledger<Op> {
  require 0 <= count <= ledger.log.size == ledger.replaces.size

  Ledger {
    log: ledger.log[count..],
    replaces: ledger.replaces[count..],
    canceled: groups_from(ledger.canceled, position),
  }
}

// Whether both ledgers are divided at the position, and each side of one becomes that of the other.
pub spec fn sides_become<Op: Owned>(
  rules: any Declares<Op>,
  from: Ledger<Op>,
  from_count: Int,
  to: Ledger<Op>,
  to_count: Int,
  position: Int,
) -> Bool {
  from.log.size == from.replaces.size
    and to.log.size == to.replaces.size
    and is_divided(from.replaces, position, from_count)
    and is_divided(to.replaces, position, to_count)
    and left_of(from, position, from_count).becomes(rules, left_of(to, position, to_count))
    and right_of(from, position, from_count).becomes(rules, right_of(to, position, to_count))
}

pub proof fn divides<Op: Owned>(
  rules: any Declares<Op>,
  original: [Op],
  start: Int,
  position: Int,
  end: Int,
  to: Ledger<Op>,
) {
  count = count_before(to.replaces, position)

  require 0 <= start <= position <= end <= original.size
  require untouched(original, start, end).becomes(rules, to), not to.crosses(position)

  claim to.log.size == to.replaces.size, is_divided(to.replaces, position, count)
  claim untouched(original, start, position).becomes(rules, left_of(to, position, count))
  claim untouched(original, position, end).becomes(rules, right_of(to, position, count))

  from = untouched(original, start, end)
  prove every history: History {
    if from.leads_to(rules, history.meetings, to) {
      sides_become(rules, from, position - start, to, count, position)
    }
  } by {
    history_divides(rules, from, position - start, history.meetings, to, position)
  }
}

pub proof fn sorting_keeps_sides(group: [Int], position: Int) {
  claim has_any_before(ascending(group), position) == has_any_before(group, position)
  claim has_any_from(ascending(group), position) == has_any_from(group, position)
}

proof fn pooling_keeps_sides(first: [Int], second: [Int], position: Int) {
  pooled = ascending(first + second)

  claim has_any_before(pooled, position)
    == (has_any_before(first, position) or has_any_before(second, position))
  claim has_any_from(pooled, position)
    == (has_any_from(first, position) or has_any_from(second, position))

  sorting_keeps_sides(first + second, position)
}

proof fn history_divides<Op: Owned>(
  rules: any Declares<Op>,
  from: Ledger<Op>,
  count: Int,
  meetings: [Meeting],
  to: Ledger<Op>,
  position: Int,
) {
  to_count = count_before(to.replaces, position)

  require from.leads_to(rules, meetings, to), not to.crosses(position)
  require is_divided(from.replaces, position, count)
  decreases meetings.size

  claim sides_become(rules, from, count, to, to_count, position)

  (left, right) = (left_of(from, position, count), right_of(from, position, count))
  if meetings.size == 0 {
    prove to_count == count
    recording.by_nothing(rules, left)
    recording.by_nothing(rules, right)
  } else {
    (meeting, next) = (meetings[0], from.after(rules, meetings[0]))
    history_stays_crossed(rules, next, meetings[1..], to, position)
    meeting_crosses(rules, from, meeting, position)
    next_count = if meeting.later < count { count - (from.log.size - next.log.size) } else { count }
    if meeting.later < count {
      meeting_on_left(rules, from, count, meeting, position)
    } else {
      meeting_on_right(rules, from, count, meeting, position)
    }

    history_divides(rules, next, next_count, meetings[1..], to, position)
    recording.in_turn(
      rules,
      left,
      left_of(next, position, next_count),
      left_of(to, position, to_count),
    )

    // The right side's moves join up in the same way.
    recording.in_turn(
      rules,
      right,
      right_of(next, position, next_count),
      right_of(to, position, to_count),
    )
  }
}

proof fn meeting_on_left<Op: Owned>(
  rules: any Declares<Op>,
  from: Ledger<Op>,
  count: Int,
  meeting: Meeting,
  position: Int,
) {
  require from.log.size == from.replaces.size, is_allowed(rules, from.log, meeting)
  require is_divided(from.replaces, position, count), meeting.later < count

  next = from.after(rules, meeting)
  next_count = count - (from.log.size - next.log.size)

  claim sides_become(rules, from, count, next, next_count, position)

  (left, right) = (left_of(from, position, count), right_of(from, position, count))
  pooling_keeps_sides(from.replaces[meeting.earlier], from.replaces[meeting.later], position)
  recording.by_meeting(rules, left, meeting)
  recording.by_nothing(rules, right)
  prove identical(left_of(next, position, next_count), left.after(rules, meeting))
  prove identical(right_of(next, position, next_count), right)
}

proof fn meeting_on_right<Op: Owned>(
  rules: any Declares<Op>,
  from: Ledger<Op>,
  count: Int,
  meeting: Meeting,
  position: Int,
) {
  require from.log.size == from.replaces.size, is_allowed(rules, from.log, meeting)
  require is_divided(from.replaces, position, count), meeting.earlier >= count

  next = from.after(rules, meeting)

  claim sides_become(rules, from, count, next, count, position)

  (left, right) = (left_of(from, position, count), right_of(from, position, count))
  shifted = meeting.moved_by(-count)
  pooling_keeps_sides(from.replaces[meeting.earlier], from.replaces[meeting.later], position)
  recording.by_nothing(rules, left)
  recording.by_meeting(rules, right, shifted)
  prove identical(left_of(next, position, count), left)
  prove identical(right_of(next, position, count), right.after(rules, shifted))
}

// A meeting leaves a position crossed if it was already, or if the pair is from both sides of it.
proof fn meeting_crosses<Op: Owned>(
  rules: any Declares<Op>,
  from: Ledger<Op>,
  meeting: Meeting,
  position: Int,
) {
  require from.log.size == from.replaces.size, is_allowed(rules, from.log, meeting)

  (first, second) = (from.replaces[meeting.earlier], from.replaces[meeting.later])
  next = from.after(rules, meeting)

  claim if has_any_before(first, position) and has_any_from(second, position) {
    next.crosses(position)
  }

  claim if from.crosses(position) { next.crosses(position) }

  pooling_keeps_sides(first, second, position)
}

proof fn history_stays_crossed<Op: Owned>(
  rules: any Declares<Op>,
  from: Ledger<Op>,
  meetings: [Meeting],
  to: Ledger<Op>,
  position: Int,
) {
  require from.leads_to(rules, meetings, to)
  decreases meetings.size
  claim if from.crosses(position) { to.crosses(position) }

  if meetings.size > 0 {
    meeting_crosses(rules, from, meetings[0], position)
    history_stays_crossed(rules, from.after(rules, meetings[0]), meetings[1..], to, position)
  }
}
