// The words that the package's claims are written in. None of this is compiled.
//
// `compact` claims that the log `reduces` to the shorter one, whatever the rules say. The lemma
// `keeps_state` shows that the two then give the same state, if the rules are truthful. It also
// claims that the untouched log's `Ledger` `becomes` the result's, which ties the record to the
// moves.

pub module

import ./rules as declared

part proofs/meaning

pub type Rules<Op: Owned> = declared.Rules<Op>
pub type Keys<K> = declared.Keys<K>
pub type KeyedRules<Op: Owned, K: Key + Copy + Owned> = declared.KeyedRules<Op, K>

// Rules of some kind, which say what moves are allowed. Only claims call these. They aren't spec
// members, because the prover refuses those in a lemma that a program doesn't use.
pub trait Declares<Op: Owned> {
  says_cancels(self, earlier: Op, later: Op) -> Bool uses nothing
  says_combine(self, earlier: Op, later: Op) -> Op? uses nothing
  says_commutes(self, earlier: Op, later: Op) -> Bool uses nothing
}

pub declared.Rules<Op: Owned> is Declares<Op> {
  fn says_cancels(self, earlier: Op, later: Op) -> Bool { @ask_cancels(earlier, later) }
  fn says_combine(self, earlier: Op, later: Op) -> Op? { @ask_combine(earlier, later) }
  fn says_commutes(self, earlier: Op, later: Op) -> Bool { @ask_commutes(earlier, later) }
}

// For related operations, the three rules decide. The others can trade places, and don't merge.
pub declared.KeyedRules<Op: Owned, K: Key + Copy + Owned> is Declares<Op> {
  fn says_cancels(self, earlier: Op, later: Op) -> Bool {
    says_related(self, earlier, later) and @rules.ask_cancels(earlier, later)
  }

  fn says_combine(self, earlier: Op, later: Op) -> Op? {
    if says_related(self, earlier, later) { @rules.ask_combine(earlier, later) } else { none }
  }

  fn says_commutes(self, earlier: Op, later: Op) -> Bool {
    not says_related(self, earlier, later) or @rules.ask_commutes(earlier, later)
  }
}

fn says_related<Op: Owned, K: Key + Copy + Owned>(
  rules: KeyedRules<Op, K>,
  one: Op,
  other: Op,
) -> Bool {
  (:only(first), :only(second)) = (rules.ask_keys(one), rules.ask_keys(other)) else return true
  first.any(key => second.has(key))
}

// Whether they share a key, or either is everything.
pub spec fn overlap<K: Key>(one: Keys<K>, other: Keys<K>) -> Bool {
  :only(first) = one else return true
  :only(second) = other else return true
  any key in first { second.has(key) }
}

pub spec fn keys_of<Op: Owned, K: Key + Copy + Owned>(
  rules: KeyedRules<Op, K>,
  op: Op,
) -> Keys<K>? {
  if rules.ask_keys(op) returns _ { rules.ask_keys(op) } else { none }
}

pub spec fn are_related<Op: Owned, K: Key + Copy + Owned>(
  rules: KeyedRules<Op, K>,
  one: Op,
  other: Op,
) -> Bool {
  keys_of(rules, one) is some(first)
    and keys_of(rules, other) is some(second)
    and overlap(first, second)
}

// What the rules declare. A call that would panic or never end declares nothing, so that the proofs
// hold for any functions.

pub spec fn can_cancel<Op: Owned>(rules: any Declares<Op>, earlier: Op, later: Op) -> Bool {
  rules.says_cancels(earlier, later) returns _ and rules.says_cancels(earlier, later)
}

pub spec fn combination<Op: Owned>(rules: any Declares<Op>, earlier: Op, later: Op) -> Op? {
  if rules.says_combine(earlier, later) returns _ {
    rules.says_combine(earlier, later)
  } else {
    none
  }
}

pub spec fn can_trade<Op: Owned>(rules: any Declares<Op>, earlier: Op, later: Op) -> Bool {
  rules.says_commutes(earlier, later) returns _ and rules.says_commutes(earlier, later)
}

pub spec fn can_merge<Op: Owned>(rules: any Declares<Op>, earlier: Op, later: Op) -> Bool {
  can_cancel(rules, earlier, later) or combination(rules, earlier, later) is not none
}

// What's left of a pair that can merge.
pub spec fn remainder<Op: Owned>(rules: any Declares<Op>, earlier: Op, later: Op) -> [Op] {
  if can_cancel(rules, earlier, later) { return [] }
  if combination(rules, earlier, later) is some(op) { [op] } else { [] }
}

// Two operations, by their indexes, come together just before the index `point` and merge there.
pub spec data Meeting { earlier: Int, point: Int, later: Int }

pub spec fn Meeting.moved_by(self, places: Int) -> Meeting {
  Meeting { earlier: @earlier + places, point: @point + places, later: @later + places }
}

pub spec data History { meetings: List<Meeting> }

// Whether the rules let the pair merge, and let each trade places with everything on its way.
pub spec fn is_allowed<Op: Owned>(rules: any Declares<Op>, log: [Op], meeting: Meeting) -> Bool {
  Meeting { earlier, point, later } = meeting
  0 <= earlier < point <= later < log.size
    and can_merge(rules, log[earlier], log[later])
    and (every i in earlier + 1..point { can_trade(rules, log[earlier], log[i]) })
    and (every i in point..later { can_trade(rules, log[i], log[later]) })
}

// Whether no pair that's within reach could meet and merge, among the first `count` operations.
pub spec fn is_settled<Op: Owned>(
  rules: any Declares<Op>,
  log: [Op],
  reach: Int,
  count: Int,
) -> Bool {
  every meeting: Meeting {
    if meeting.later < count and meeting.later - meeting.earlier <= reach {
      not is_allowed(rules, log, meeting)
    }
  }
}

pub spec fn after_meeting<Op: Owned>(rules: any Declares<Op>, log: [Op], meeting: Meeting) -> [Op] {
  require 0 <= meeting.earlier < meeting.point <= meeting.later < log.size

  Meeting { earlier, point, later } = meeting
  log[..earlier]
    + log[earlier + 1..point]
    + remainder(rules, log[earlier], log[later])
    + log[point..later]
    + log[later + 1..]
}

// Whether each meeting is allowed in its turn, and together they turn one log into the other.
pub spec fn leads_to<Op: Owned>(
  rules: any Declares<Op>,
  from: [Op],
  meetings: [Meeting],
  to: [Op],
) -> Bool {
  decreases meetings.size

  if meetings.size == 0 { return identical(from, to) }
  is_allowed(rules, from, meetings[0])
    and leads_to(rules, after_meeting(rules, from, meetings[0]), meetings[1..], to)
}

// Whether one log can be made from the other by nothing but moves that the rules declare.
pub spec fn reduces<Op: Owned>(rules: any Declares<Op>, from: [Op], to: [Op]) -> Bool {
  opaque

  any history: History { leads_to(rules, from, history.meetings, to) }
}

// A log with its record, as in `Compacted`.
pub spec data Ledger<Op: Owned> {
  log: List<Op>,
  replaces: List<List<Int>>,
  canceled: List<List<Int>>,
}

// The originals from `start` to `end`, before any move. Each replaces just itself.
pub spec fn untouched<Op: Owned>(original: [Op], start: Int, end: Int) -> Ledger<Op> {
  require 0 <= start <= end <= original.size

  Ledger {
    log: original[start..end],
    replaces: range_list(start, end).map(index => [index]),
    canceled: [],
  }
}

pub spec fn Ledger.followed_by(self, next: Ledger<Op>) -> Ledger<Op> {
  Ledger {
    log: @log + next.log,
    replaces: @replaces + next.replaces,
    canceled: @canceled + next.canceled,
  }
}

// A meeting pools the pair's originals. They go to the combined entry, or are one canceled group.
pub spec fn Ledger.after(self, rules: any Declares<Op>, meeting: Meeting) -> Ledger<Op> {
  require 0 <= meeting.earlier < meeting.point <= meeting.later < @log.size
  require @replaces.size == @log.size

  Meeting { earlier, point, later } = meeting
  pooled = ascending(@replaces[earlier] + @replaces[later])
  is_canceled = can_cancel(rules, @log[earlier], @log[later])
  Ledger {
    log: after_meeting(rules, @log, meeting),
    replaces: @replaces[..earlier]
      + @replaces[earlier + 1..point]
      + (if is_canceled { [] } else { [pooled] })
      + @replaces[point..later]
      + @replaces[later + 1..],
    canceled: if is_canceled { @canceled + [pooled] } else { @canceled },
  }
}

pub spec fn Ledger.leads_to(
  self,
  rules: any Declares<Op>,
  meetings: [Meeting],
  to: Ledger<Op>,
) -> Bool {
  decreases meetings.size

  if @replaces.size != @log.size { return false }
  if meetings.size == 0 { return identical(self, to) }
  is_allowed(rules, @log, meetings[0])
    and @after(rules, meetings[0]).leads_to(rules, meetings[1..], to)
}

// Whether one series of declared moves makes both the other's log and its record.
pub spec fn Ledger.becomes(self, rules: any Declares<Op>, to: Ledger<Op>) -> Bool {
  opaque

  any history: History { @leads_to(rules, history.meetings, to) }
}

// Whether an entry or a canceled group has originals on both sides of the position.
pub spec fn Ledger.crosses(self, position: Int) -> Bool {
  (any group in @replaces { straddles(group, position) })
    or any group in @canceled { straddles(group, position) }
}

pub spec fn straddles(group: [Int], position: Int) -> Bool {
  has_any_before(group, position) and has_any_from(group, position)
}

pub spec fn has_any_before(group: [Int], position: Int) -> Bool {
  opaque

  any index in group { index < position }
}

pub spec fn has_any_from(group: [Int], position: Int) -> Bool {
  opaque

  any index in group { index >= position }
}

// Sorts a list of any size, which std's `sorted` can't do in a proof.
pub spec fn ascending(indexes: [Int]) -> [Int] {
  opaque

  claim is_permutation(result, indexes)
  claim every j in 0..result.size {
    every i in 0..j { result[i] <= result[j] }
  }

  last = indexes.last() else return []
  rest = ascending(indexes[..indexes.size - 1])
  at = rest.find_where(index => index > last) else rest.size
  rest[..at] + [last] + rest[at..]
}

pub spec fn replay<State: Owned, Op: Owned>(
  apply: fn(State, Op) -> State,
  start: State,
  log: [Op],
) -> State {
  if log.size == 0 { return start }
  apply(replay(apply, start, log[..log.size - 1]), log[log.size - 1])
}

// Whether all that the rules declare is so in every state, when operations are run by `apply`.
pub spec fn are_truthful<State: Owned, Op: Owned>(
  rules: any Declares<Op>,
  apply: fn(State, Op) -> State,
) -> Bool {
  every state: State {
    every earlier: Op {
      every later: Op { is_truthful(rules, apply, state, earlier, later) }
    }
  }
}

pub spec fn is_truthful<State: Owned, Op: Owned>(
  rules: any Declares<Op>,
  apply: fn(State, Op) -> State,
  state: State,
  earlier: Op,
  later: Op,
) -> Bool {
  both = apply(apply(state, earlier), later)
  (if can_cancel(rules, earlier, later) { identical(both, state) })
    and (if combination(rules, earlier, later) is some(op) { identical(both, apply(state, op)) })
    and (if can_trade(rules, earlier, later) {
      identical(both, apply(apply(state, later), earlier))
    })
}

// Whether unrelated operations do the same in either order, in every state.
pub spec fn keys_are_truthful<State: Owned, Op: Owned, K: Key + Copy + Owned>(
  rules: KeyedRules<Op, K>,
  apply: fn(State, Op) -> State,
) -> Bool {
  every state: State {
    every one: Op {
      every other: Op {
        if keys_of(rules, one) is some(first)
            and keys_of(rules, other) is some(second)
            and not overlap(first, second) {
          identical(apply(apply(state, one), other), apply(apply(state, other), one))
        }
      }
    }
  }
}

pub proof fn keeps_state<State: Owned, Op: Owned>(
  rules: any Declares<Op>,
  apply: fn(State, Op) -> State,
  start: State,
  from: [Op],
  to: [Op],
) {
  require are_truthful(rules, apply), reduces(rules, from, to)
  claim identical(replay(apply, start, from), replay(apply, start, to))

  prove every history: History {
    if leads_to(rules, from, history.meetings, to) {
      identical(replay(apply, start, from), replay(apply, start, to))
    }
  } by {
    history_keeps_state(rules, apply, start, from, history.meetings, to)
  }
}

pub spec fn times_listed(groups: [List<Int>], index: Int) -> Int {
  groups.sum(group => group.count_of(index))
}

// Whether an entry replaces at least one original, and is that very operation if it's just one.
pub spec fn is_entry_for<Op: Owned>(op: Op, indexes: [Int], original: [Op]) -> Bool {
  indexes.size >= 2
    or (indexes.size == 1
      and 0 <= indexes[0] < original.size
      and identical(op, original[indexes[0]]))
}
