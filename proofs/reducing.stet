// How reductions fit together. The proofs about the code use these, and never name a history.
import ../meaning { History, Meeting, Rules, after_meeting, is_allowed, leads_to, reduces }

pub proof fn by_nothing<Op: Owned>(rules: Rules<Op>, log: [Op]) { claim reduces(rules, log, log) }

pub proof fn by_meeting<Op: Owned>(rules: Rules<Op>, log: [Op], meeting: Meeting) {
  require is_allowed(rules, log, meeting)
  claim reduces(rules, log, after_meeting(rules, log, meeting))

  by_history(rules, log, History { meetings: [meeting] }, after_meeting(rules, log, meeting))
}

pub proof fn in_turn<Op: Owned>(rules: Rules<Op>, from: [Op], via: [Op], to: [Op]) {
  require reduces(rules, from, via), reduces(rules, via, to)
  claim reduces(rules, from, to)

  prove every first: History {
    every second: History {
      if leads_to(rules, from, first.meetings, via) and leads_to(rules, via, second.meetings, to) {
        reduces(rules, from, to)
      }
    }
  } by {
    histories_join(rules, from, first.meetings, via, second.meetings, to)
  }
}

pub proof fn side_by_side<Op: Owned>(
  rules: Rules<Op>,
  left: [Op],
  new_left: [Op],
  right: [Op],
  new_right: [Op],
) {
  require reduces(rules, left, new_left), reduces(rules, right, new_right)
  claim reduces(rules, left + right, new_left + new_right)

  within(rules, [], left, new_left, right)
  within(rules, new_left, right, new_right, [])
  in_turn(rules, left + right, new_left + right, new_left + new_right)
}

pub proof fn never_grows<Op: Owned>(rules: Rules<Op>, from: [Op], to: [Op]) {
  require reduces(rules, from, to)
  claim to.size <= from.size

  // An importer proves this again for its own operations, and complex ones need the step.
  prove every history: History {
    if leads_to(rules, from, history.meetings, to) { to.size <= from.size }
  } by {
    history_never_grows(rules, from, history.meetings, to)
  }
}

proof fn history_never_grows<Op: Owned>(
  rules: Rules<Op>,
  from: [Op],
  meetings: [Meeting],
  to: [Op],
) {
  require leads_to(rules, from, meetings, to)
  decreases meetings.size
  claim to.size <= from.size

  if meetings.size > 0 {
    history_never_grows(rules, after_meeting(rules, from, meetings[0]), meetings[1..], to)
  }
}

proof fn by_history<Op: Owned>(rules: Rules<Op>, from: [Op], history: History, to: [Op]) {
  require leads_to(rules, from, history.meetings, to)
  claim reduces(rules, from, to)
}

proof fn histories_join<Op: Owned>(
  rules: Rules<Op>,
  from: [Op],
  first: [Meeting],
  via: [Op],
  second: [Meeting],
  to: [Op],
) {
  require leads_to(rules, from, first, via), leads_to(rules, via, second, to)
  decreases first.size
  claim leads_to(rules, from, first + second, to)

  if first.size > 0 {
    histories_join(rules, after_meeting(rules, from, first[0]), first[1..], via, second, to)
  }
}

// What's around a part of a log has no bearing on how that part reduces.
proof fn within<Op: Owned>(rules: Rules<Op>, head: [Op], from: [Op], to: [Op], tail: [Op]) {
  require reduces(rules, from, to)
  claim reduces(rules, head + from + tail, head + to + tail)

  prove every history: History {
    if leads_to(rules, from, history.meetings, to) {
      reduces(rules, head + from + tail, head + to + tail)
    }
  } by {
    history_within(rules, head, from, history.meetings, to, tail)
  }
}

proof fn history_within<Op: Owned>(
  rules: Rules<Op>,
  head: [Op],
  from: [Op],
  meetings: [Meeting],
  to: [Op],
  tail: [Op],
) {
  require leads_to(rules, from, meetings, to)
  decreases meetings.size
  claim reduces(rules, head + from + tail, head + to + tail)

  if meetings.size > 0 {
    next = after_meeting(rules, from, meetings[0])
    meeting_within(rules, head, from, meetings[0], tail)
    history_within(rules, head, next, meetings[1..], to, tail)
    in_turn(rules, head + from + tail, head + next + tail, head + to + tail)
  }
}

proof fn meeting_within<Op: Owned>(
  rules: Rules<Op>,
  head: [Op],
  log: [Op],
  meeting: Meeting,
  tail: [Op],
) {
  require is_allowed(rules, log, meeting)
  claim reduces(rules, head + log + tail, head + after_meeting(rules, log, meeting) + tail)

  whole = head + log + tail
  shifted = Meeting {
    earlier: head.size + meeting.earlier,
    point: head.size + meeting.point,
    later: head.size + meeting.later,
  }

  by_meeting(rules, whole, shifted)
}
