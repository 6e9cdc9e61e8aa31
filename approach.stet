// Finds out where a pair can meet, one trade at a time. Nothing in the log moves meanwhile.
import ./chain { Chain, Id }
import ./keyed_log { KeyedLog }
import ./meaning { are_related, can_trade }
import ./rules { KeyedRules, Rules }

// The later one goes back as far as it can. If something blocks it, the earlier one then comes
// forward to just after that. Each asks only about the entries that are related to it.
pub data Approach {
  earlier: Id,
  later: Id,
  // How far the one that's moving has got.
  reached: Id,
  phase: Phase,
}

// The phases come in this order. Each id is a blocker, which the later one can't pass.
pub type Phase =
  | trial(Id)  // The earlier one tries to pass a blocker that's only remembered.
  | going_back
  | coming_forward(Id)  // The later one has come back as far as the blocker.

pub type Progress =
  | under_way(Approach)
  | meets_after(Id)  // This is the earlier one itself, if the later one came all the way.
  | blocked(Id, Id)  // What the earlier one can't pass, and what the later one can't.

pub fn Approach.new(earlier: Id, later: Id) -> Approach {
  Approach { earlier, later, reached: later, phase: :going_back }
}

// First sees whether the earlier one can pass an entry that the later one is known not to. If it
// can't, that saves the later one a walk which may be long, and which it has made before.
pub fn Approach.trial(earlier: Id, later: Id, blocker: Id) -> Approach {
  Approach { earlier, later, reached: earlier, phase: :trial(blocker) }
}

// What the later one is known not to pass.
pub fn Approach.blocker(self) -> Id? {
  match @phase {
    :trial(blocker) | :coming_forward(blocker) => blocker
    :going_back => none
  }
}

// Calls `commutes` at most once.
pub fn Approach.step<Op: Owned, K: Key + Copy + Owned>(
  self,
  log: KeyedLog<Op, K>,
  rules: KeyedRules<Op, K>,
) -> Progress {
  claim if @is_sound(log, rules) { @may_lead_to(result, log, rules) }
  claim before Rules<Op>.ask_commutes(_, one, other) {
    if @is_sound(log, rules) { are_related(rules, one, other) }
  }

  match @phase {
    :trial(blocker) =>
      @step_forward(blocker, log, rules) else :under_way(Approach(@earlier, @later))
    :going_back => @step_back(log, rules)
    :coming_forward(blocker) => @step_forward(blocker, log, rules) else :meets_after(blocker)
  }
}

// Returns none once the earlier one has passed the blocker.
fn Approach.step_forward<Op: Owned, K: Key + Copy + Owned>(
  self,
  blocker: Id,
  log: KeyedLog<Op, K>,
  rules: KeyedRules<Op, K>,
) -> Progress? {
  claim if @is_sound(log, rules) and @blocker() == blocker {
    if result is some(progress) {
      @may_lead_to(progress, log, rules)
    } else {
      @phase is :trial(_) or @may_lead_to(:meets_after(blocker), log, rules)
    }
  }

  proof if @is_sound(log, rules) { unrelated_can_trade(log, rules, @earlier) }
  next = try log.next_related(@earlier, @reached, :forward)
  if log.order.is_before(blocker, next) or not log.order.is_before(next, @later) { return none }
  if rules.rules.ask_commutes(log.op(@earlier), log.op(next)) {
    :under_way(Approach { ..self, reached: next })
  } else {
    :blocked(next, blocker)
  }
}

fn Approach.step_back<Op: Owned, K: Key + Copy + Owned>(
  self,
  log: KeyedLog<Op, K>,
  rules: KeyedRules<Op, K>,
) -> Progress {
  claim if @is_sound(log, rules) and @phase is :going_back { @may_lead_to(result, log, rules) }

  proof if @is_sound(log, rules) { unrelated_can_trade(log, rules, @later) }
  next = log.next_related(@later, @reached, :backward) else return :meets_after(@earlier)
  if not log.order.is_before(@earlier, next) { return :meets_after(@earlier) }
  if rules.rules.ask_commutes(log.op(next), log.op(@later)) {
    :under_way(Approach { ..self, reached: next })
  } else {
    :under_way(Approach { ..self, reached: @earlier, phase: :coming_forward(next) })
  }
}

// The claims above are written in terms of these definitions, which are never compiled.

// Whether the pair is related, and the rules allow the trades that it has been through.
pub spec fn Approach.is_sound<Op: Owned, K: Key + Copy + Owned>(
  self,
  log: KeyedLog<Op, K>,
  rules: KeyedRules<Op, K>,
) -> Bool {
  ids = log.order.chain
  log.is_keyed_by(rules) and log.relates(@earlier, @later) and match @phase {
    :trial(_) => @can_close_in(log, rules, ids.rank(@reached), ids.rank(@later))
    :going_back => @can_close_in(log, rules, ids.rank(@earlier), ids.rank(@reached))
    :coming_forward(blocker) => @can_close_in(log, rules, ids.rank(@reached), ids.rank(blocker) + 1)
  }
}

// Whether a step with this outcome gets further, and finds only a meeting that the rules allow.
pub spec fn Approach.may_lead_to<Op: Owned, K: Key + Copy + Owned>(
  self,
  progress: Progress,
  log: KeyedLog<Op, K>,
  rules: KeyedRules<Op, K>,
) -> Bool {
  ids = log.order.chain
  match progress {
    :under_way(next) => next.is_sound(log, rules) and next.trades_left(ids) < @trades_left(ids)
    :meets_after(point) => @can_close_in(log, rules, ids.rank(point), ids.rank(point) + 1)
    :blocked(_, _) => true
  }
}

// Whether the earlier one can move forward to the index `left`, and the later one back to `right`.
pub spec fn Approach.can_close_in<Op: Owned, K: Key + Copy + Owned>(
  self,
  log: KeyedLog<Op, K>,
  rules: KeyedRules<Op, K>,
  left: Int,
  right: Int,
) -> Bool {
  (earlier, later) = (log.order.chain.rank(@earlier), log.order.chain.rank(@later))
  0 <= earlier <= left < right <= later < log.entries.size
    and (every i in earlier + 1..left + 1 {
      can_trade(rules, log.entries[earlier].op, log.entries[i].op)
    })
    and every i in right..later { can_trade(rules, log.entries[i].op, log.entries[later].op) }
}

// A phase crosses the log at most once, and each counts for more than all those after it.
pub spec fn Approach.trades_left(self, ids: Chain) -> Int {
  match @phase {
    :trial(_) => 3 * ids.ids.size + 2 - ids.rank(@reached)
    :going_back => ids.ids.size + 2 + ids.rank(@reached)
    :coming_forward(_) => ids.ids.size - ids.rank(@reached)
  }
}

proof fn unrelated_can_trade<Op: Owned, K: Key + Copy + Owned>(
  log: KeyedLog<Op, K>,
  rules: KeyedRules<Op, K>,
  id: Id,
) {
  require log.is_keyed_by(rules), log.order.chain.has(id)
  claim every at, entry in log.entries {
    other = log.order.chain.ids[at]
    op = log.entries[log.order.chain.rank(id)].op
    log.order.chain.rank(other) == at
      and (log.relates(id, other)
        or (can_trade(rules, op, entry.op) and can_trade(rules, entry.op, op)))
  }
}
