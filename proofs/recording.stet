// How the changes to a ledger fit together. The proofs about the code use these, and never name a
// history.
import ../meaning {
  Declares, History, Ledger, Meeting, ascending, is_allowed, leads_to, reduces, untouched,
}

pub proof fn by_nothing<Op: Owned>(rules: any Declares<Op>, ledger: Ledger<Op>) {
  require ledger.replaces.size == ledger.log.size
  claim ledger.becomes(rules, ledger)
}

pub proof fn by_meeting<Op: Owned>(rules: any Declares<Op>, ledger: Ledger<Op>, meeting: Meeting) {
  require ledger.replaces.size == ledger.log.size, is_allowed(rules, ledger.log, meeting)
  claim ledger.becomes(rules, ledger.after(rules, meeting))

  by_history(rules, ledger, History { meetings: [meeting] }, ledger.after(rules, meeting))
}

pub proof fn in_turn<Op: Owned>(
  rules: any Declares<Op>,
  from: Ledger<Op>,
  via: Ledger<Op>,
  to: Ledger<Op>,
) {
  require from.becomes(rules, via), via.becomes(rules, to)
  claim from.becomes(rules, to)

  prove every first: History {
    every second: History {
      if from.leads_to(rules, first.meetings, via) and via.leads_to(rules, second.meetings, to) {
        from.becomes(rules, to)
      }
    }
  } by {
    histories_join(rules, from, first.meetings, via, second.meetings, to)
  }
}

pub proof fn side_by_side<Op: Owned>(
  rules: any Declares<Op>,
  left: Ledger<Op>,
  new_left: Ledger<Op>,
  right: Ledger<Op>,
  new_right: Ledger<Op>,
) {
  require left.becomes(rules, new_left), right.becomes(rules, new_right), right.canceled.size == 0
  claim left.followed_by(right).becomes(rules, new_left.followed_by(new_right))

  empty = Ledger<Op> { log: [], replaces: [], canceled: [] }
  reduces_log(rules, left, new_left)
  within(rules, empty, left, new_left, right)
  within(rules, new_left, right, new_right, empty)
  in_turn(
    rules,
    left.followed_by(right),
    new_left.followed_by(right),
    new_left.followed_by(new_right),
  )
}

// The same moves reduce the log, if its record is ignored.
pub proof fn reduces_log<Op: Owned>(rules: any Declares<Op>, from: Ledger<Op>, to: Ledger<Op>) {
  require from.becomes(rules, to)
  claim reduces(rules, from.log, to.log), to.log.size <= from.log.size
  claim from.replaces.size == from.log.size, to.replaces.size == to.log.size

  // An importer that relies on our claims proves this again, and complex operations need the step.
  prove every history: History {
    if from.leads_to(rules, history.meetings, to) {
      leads_to(rules, from.log, history.meetings, to.log)
        and to.replaces.size == to.log.size <= from.log.size == from.replaces.size
    }
  } by {
    history_reduces_log(rules, from, history.meetings, to)
  }
}

pub spec fn is_within<Op: Owned>(ledger: Ledger<Op>, start: Int, end: Int) -> Bool {
  (every group in ledger.replaces {
    every index in group { start <= index < end }
  })
    and every group in ledger.canceled {
      every index in group { start <= index < end }
    }
}

// Moves only pool the originals that they started with.
pub proof fn stays_in_range<Op: Owned>(
  rules: any Declares<Op>,
  original: [Op],
  start: Int,
  end: Int,
  to: Ledger<Op>,
) {
  require 0 <= start <= end <= original.size, untouched(original, start, end).becomes(rules, to)
  claim is_within(to, start, end)

  from = untouched(original, start, end)
  prove every history: History {
    if from.leads_to(rules, history.meetings, to) { is_within(to, start, end) }
  } by {
    history_stays_in_range(rules, from, history.meetings, to, start, end)
  }
}

// Whether no entry is empty, and those that replace just one original are in the originals' order.
pub spec fn is_in_order(replaces: [List<Int>]) -> Bool {
  every j, later in replaces {
    later.size >= 1 and every i in 0..j {
      if replaces[i].size == 1 and later.size == 1 { replaces[i][0] < later[0] }
    }
  }
}

// A meeting moves only its pair, whose originals are then no longer alone in an entry.
pub proof fn stays_in_order<Op: Owned>(rules: any Declares<Op>, original: [Op], to: Ledger<Op>) {
  require untouched(original, 0, original.size).becomes(rules, to)
  claim is_in_order(to.replaces)

  from = untouched(original, 0, original.size)
  prove every history: History {
    if from.leads_to(rules, history.meetings, to) { is_in_order(to.replaces) }
  } by {
    history_stays_in_order(rules, from, history.meetings, to)
  }
}

// The code keeps a group in any order, and only sorts it at the end.
pub proof fn pooling(first: [Int], second: [Int], both: [Int]) {
  require is_permutation(both, first + second)
  claim ascending(both) == ascending(ascending(first) + ascending(second))

  sorted_halves = ascending(first) + ascending(second)
  prove is_permutation(first + second, sorted_halves)
  one_order(sorted_halves, ascending(both))
}

pub proof fn one_order(indexes: [Int], in_order: [Int]) {
  require is_permutation(in_order, indexes)
  require every i in 1..in_order.size { in_order[i - 1] <= in_order[i] }
  claim in_order == ascending(indexes)

  permutation_sorted(ascending(indexes), in_order, (a, b) => a < b)
}

proof fn history_reduces_log<Op: Owned>(
  rules: any Declares<Op>,
  from: Ledger<Op>,
  meetings: [Meeting],
  to: Ledger<Op>,
) {
  require from.leads_to(rules, meetings, to)
  decreases meetings.size
  claim leads_to(rules, from.log, meetings, to.log)
  claim to.replaces.size == to.log.size, to.log.size <= from.log.size

  if meetings.size > 0 {
    history_reduces_log(rules, from.after(rules, meetings[0]), meetings[1..], to)
  }
}

proof fn history_stays_in_range<Op: Owned>(
  rules: any Declares<Op>,
  from: Ledger<Op>,
  meetings: [Meeting],
  to: Ledger<Op>,
  start: Int,
  end: Int,
) {
  require from.leads_to(rules, meetings, to), is_within(from, start, end)
  decreases meetings.size
  claim is_within(to, start, end)

  if meetings.size > 0 {
    history_stays_in_range(rules, from.after(rules, meetings[0]), meetings[1..], to, start, end)
  }
}

proof fn history_stays_in_order<Op: Owned>(
  rules: any Declares<Op>,
  from: Ledger<Op>,
  meetings: [Meeting],
  to: Ledger<Op>,
) {
  require from.leads_to(rules, meetings, to), is_in_order(from.replaces)
  decreases meetings.size
  claim is_in_order(to.replaces)

  if meetings.size > 0 {
    history_stays_in_order(rules, from.after(rules, meetings[0]), meetings[1..], to)
  }
}

proof fn by_history<Op: Owned>(
  rules: any Declares<Op>,
  from: Ledger<Op>,
  history: History,
  to: Ledger<Op>,
) {
  require from.leads_to(rules, history.meetings, to)
  claim from.becomes(rules, to)
}

proof fn histories_join<Op: Owned>(
  rules: any Declares<Op>,
  from: Ledger<Op>,
  first: [Meeting],
  via: Ledger<Op>,
  second: [Meeting],
  to: Ledger<Op>,
) {
  require from.leads_to(rules, first, via), via.leads_to(rules, second, to)
  decreases first.size
  claim from.leads_to(rules, first + second, to)

  if first.size > 0 {
    histories_join(rules, from.after(rules, first[0]), first[1..], via, second, to)
  }
}

// This leaves out the tail's canceled groups, since new ones are added at the end.
spec fn between<Op: Owned>(head: Ledger<Op>, middle: Ledger<Op>, tail: Ledger<Op>) -> Ledger<Op> {
  Ledger {
    log: head.log + middle.log + tail.log,
    replaces: head.replaces + middle.replaces + tail.replaces,
    canceled: head.canceled + middle.canceled,
  }
}

// What's around a part of a ledger has no bearing on what that part becomes.
proof fn within<Op: Owned>(
  rules: any Declares<Op>,
  head: Ledger<Op>,
  from: Ledger<Op>,
  to: Ledger<Op>,
  tail: Ledger<Op>,
) {
  require head.replaces.size == head.log.size, tail.replaces.size == tail.log.size
  require from.becomes(rules, to)
  claim between(head, from, tail).becomes(rules, between(head, to, tail))

  prove every history: History {
    if from.leads_to(rules, history.meetings, to) {
      between(head, from, tail).becomes(rules, between(head, to, tail))
    }
  } by {
    history_within(rules, head, from, history.meetings, to, tail)
  }
}

proof fn history_within<Op: Owned>(
  rules: any Declares<Op>,
  head: Ledger<Op>,
  from: Ledger<Op>,
  meetings: [Meeting],
  to: Ledger<Op>,
  tail: Ledger<Op>,
) {
  require head.replaces.size == head.log.size, tail.replaces.size == tail.log.size
  require from.leads_to(rules, meetings, to)
  decreases meetings.size
  claim between(head, from, tail).becomes(rules, between(head, to, tail))

  if meetings.size > 0 {
    next = from.after(rules, meetings[0])
    meeting_within(rules, head, from, meetings[0], tail)
    history_within(rules, head, next, meetings[1..], to, tail)
    in_turn(rules, between(head, from, tail), between(head, next, tail), between(head, to, tail))
  }
}

proof fn meeting_within<Op: Owned>(
  rules: any Declares<Op>,
  head: Ledger<Op>,
  ledger: Ledger<Op>,
  meeting: Meeting,
  tail: Ledger<Op>,
) {
  require head.replaces.size == head.log.size, tail.replaces.size == tail.log.size
  require ledger.replaces.size == ledger.log.size, is_allowed(rules, ledger.log, meeting)
  claim between(head, ledger, tail)
    .becomes(rules, between(head, ledger.after(rules, meeting), tail))

  whole = between(head, ledger, tail)
  shifted = Meeting {
    earlier: head.log.size + meeting.earlier,
    point: head.log.size + meeting.point,
    later: head.log.size + meeting.later,
  }

  by_meeting(rules, whole, shifted)
}
