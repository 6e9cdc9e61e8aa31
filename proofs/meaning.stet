// The lemmas behind `keeps_state`.
part of meaning

pub proof fn replay_in_two<State: Owned, Op: Owned>(
  apply: fn(State, Op) -> State,
  start: State,
  first: [Op],
  second: [Op],
) {
  claim identical(
    replay(apply, start, first + second),
    replay(apply, replay(apply, start, first), second),
  )
}

proof fn moves_forward<State: Owned, Op: Owned>(
  rules: any Declares<Op>,
  apply: fn(State, Op) -> State,
  start: State,
  op: Op,
  others: [Op],
) {
  require are_truthful(rules, apply), every other in others { can_trade(rules, op, other) }
  claim identical(replay(apply, apply(start, op), others), apply(replay(apply, start, others), op))

  if others.size > 0 {
    rest = others[..others.size - 1]
    moves_forward(rules, apply, start, op, rest)
  }
}

proof fn moves_back<State: Owned, Op: Owned>(
  rules: any Declares<Op>,
  apply: fn(State, Op) -> State,
  start: State,
  others: [Op],
  op: Op,
) {
  require are_truthful(rules, apply), every other in others { can_trade(rules, other, op) }
  claim identical(replay(apply, apply(start, op), others), apply(replay(apply, start, others), op))

  if others.size > 0 {
    rest = others[..others.size - 1]
    moves_back(rules, apply, start, rest, op)
  }
}

proof fn meeting_keeps_state<State: Owned, Op: Owned>(
  rules: any Declares<Op>,
  apply: fn(State, Op) -> State,
  start: State,
  log: [Op],
  meeting: Meeting,
) {
  require are_truthful(rules, apply), is_allowed(rules, log, meeting)
  claim identical(
    replay(apply, start, log),
    replay(apply, start, after_meeting(rules, log, meeting)),
  )

  Meeting { earlier, point, later } = meeting
  head = log[..earlier]
  left = log[earlier + 1..point]
  right = log[point..later]
  tail = log[later + 1..]
  merged = remainder(rules, log[earlier], log[later])
  at_earlier = replay(apply, start, head)
  at_point = replay(apply, at_earlier, left)

  // The old log, piece by piece.
  prove identical(replay(apply, start, log[..earlier + 1]), apply(at_earlier, log[earlier]))
  replay_in_two(apply, start, log[..earlier + 1], left)
  moves_forward(rules, apply, at_earlier, log[earlier], left)
  replay_in_two(apply, start, log[..point], right)
  moves_back(rules, apply, apply(at_point, log[earlier]), right, log[later])
  prove identical(log, log[..later + 1] + tail)
  replay_in_two(apply, start, log[..later + 1], tail)

  // The merge itself.
  prove is_truthful(rules, apply, at_point, log[earlier], log[later])
  prove identical(replay(apply, at_point, merged), apply(apply(at_point, log[earlier]), log[later]))

  // The new log, piece by piece.
  replay_in_two(apply, start, head, left)
  replay_in_two(apply, start, head + left, merged)
  replay_in_two(apply, start, head + left + merged + right, tail)
}

proof fn history_keeps_state<State: Owned, Op: Owned>(
  rules: any Declares<Op>,
  apply: fn(State, Op) -> State,
  start: State,
  from: [Op],
  meetings: [Meeting],
  to: [Op],
) {
  require are_truthful(rules, apply), leads_to(rules, from, meetings, to)
  decreases meetings.size
  claim identical(replay(apply, start, from), replay(apply, start, to))

  if meetings.size > 0 {
    meeting_keeps_state(rules, apply, start, from, meetings[0])
    history_keeps_state(
      rules,
      apply,
      start,
      after_meeting(rules, from, meetings[0]),
      meetings[1..],
      to,
    )
  }
}
