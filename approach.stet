// Finds out where a pair can meet, one trade at a time. Nothing in the log moves meanwhile.
import ./chain { Chain, Id }
import ./keyed_log { KeyedLog }
import ./meaning { are_related, can_trade }
import ./rules { KeyedRules, Rules }

// The later one goes back as far as it can. If something blocks it, the earlier one then comes
// forward to just after that. Each asks only about the entries that are related to it.
pub data Approach {
  earlier: Id,
  later: Id,
  // How far the one that's moving has got.
  reached: Id,
  blocker: Id? = none,
  // Whether the blocker is only remembered, and the later one hasn't yet been back to it.
  is_trial: Bool = false,
}

pub type Progress =
  | under_way(Approach)
  | meets_after(Id)  // This is the earlier one itself, if the later one came all the way.
  | blocked(Id, Id)  // What the earlier one can't pass, and what the later one can't.

pub fn Approach.new(earlier: Id, later: Id) -> Approach {
  Approach { earlier, later, reached: later }
}

// First sees whether the earlier one can pass an entry that the later one is known not to. If it
// can't, that saves the later one a walk which may be long, and which it has made before.
pub fn Approach.trial(earlier: Id, later: Id, blocker: Id) -> Approach {
  Approach { earlier, later, reached: earlier, blocker, is_trial: true }
}

// Calls `commutes` at most once.
pub fn Approach.step<Op: Owned, K: Key + Copy + Owned>(
  self,
  log: KeyedLog<Op, K>,
  rules: KeyedRules<Op, K>,
) -> Progress {
  claim if @is_sound(log, rules) {
    match result {
      :under_way(next) => next.is_sound(log, rules)
        and next.trades_left(log.order.chain) < @trades_left(log.order.chain)
      :meets_after(point) =>
        @can_close_in(log, rules, log.order.chain.rank(point), log.order.chain.rank(point) + 1)
      :blocked(_, _) => true
    }
  }

  claim before Rules<Op>.ask_commutes(_, one, other) {
    if @is_sound(log, rules) { are_related(rules, one, other) }
  }

  proof if @is_sound(log, rules) {
    unrelated_can_trade(log, rules, @earlier)
    unrelated_can_trade(log, rules, @later)
  }

  if @blocker is some(blocker) {
    passed: Progress = if @is_trial {
      :under_way(Approach(@earlier, @later))
    } else {
      :meets_after(blocker)
    }

    next = log.next_related(@earlier, @reached, :forward) else return passed
    if log.order.is_before(blocker, next) or not log.order.is_before(next, @later) { return passed }
    if not rules.rules.ask_commutes(log.op(@earlier), log.op(next)) {
      return :blocked(next, blocker)
    }

    return :under_way(Approach { ..self, reached: next })
  }

  next = log.next_related(@later, @reached, :backward) else return :meets_after(@earlier)
  if not log.order.is_before(@earlier, next) { return :meets_after(@earlier) }
  if rules.rules.ask_commutes(log.op(next), log.op(@later)) {
    :under_way(Approach { ..self, reached: next })
  } else {
    :under_way(Approach { ..self, reached: @earlier, blocker: next })
  }
}

// The claims above are written in terms of these definitions, which are never compiled.

// Whether the pair is related, and the rules allow the trades that it has been through.
pub spec fn Approach.is_sound<Op: Owned, K: Key + Copy + Owned>(
  self,
  log: KeyedLog<Op, K>,
  rules: KeyedRules<Op, K>,
) -> Bool {
  ids = log.order.chain
  log.is_keyed_by(rules)
    and log.relates(@earlier, @later)
    and if @blocker is some(blocker) {
      right = if @is_trial { ids.rank(@later) } else { ids.rank(blocker) + 1 }
      @can_close_in(log, rules, ids.rank(@reached), right)
    } else {
      not @is_trial and @can_close_in(log, rules, ids.rank(@earlier), ids.rank(@reached))
    }
}

// Whether the earlier one can move forward to the index `left`, and the later one back to `right`.
pub spec fn Approach.can_close_in<Op: Owned, K: Key + Copy + Owned>(
  self,
  log: KeyedLog<Op, K>,
  rules: KeyedRules<Op, K>,
  left: Int,
  right: Int,
) -> Bool {
  (earlier, later) = (log.order.chain.rank(@earlier), log.order.chain.rank(@later))
  0 <= earlier <= left < right <= later < log.entries.size
    and (every i in earlier + 1..left + 1 {
      can_trade(rules, log.entries[earlier].op, log.entries[i].op)
    })
    and every i in right..later { can_trade(rules, log.entries[i].op, log.entries[later].op) }
}

pub spec fn Approach.trades_left(self, ids: Chain) -> Int {
  if @blocker is none {
    ids.ids.size + 2 + ids.rank(@reached)
  } else if @is_trial {
    3 * ids.ids.size + 2 - ids.rank(@reached)
  } else {
    ids.ids.size - ids.rank(@reached)
  }
}

proof fn unrelated_can_trade<Op: Owned, K: Key + Copy + Owned>(
  log: KeyedLog<Op, K>,
  rules: KeyedRules<Op, K>,
  id: Id,
) {
  require log.is_keyed_by(rules), log.order.chain.has(id)
  claim every at, entry in log.entries {
    other = log.order.chain.ids[at]
    op = log.entries[log.order.chain.rank(id)].op
    log.order.chain.rank(other) == at
      and (log.relates(id, other)
        or (can_trade(rules, op, entry.op) and can_trade(rules, entry.op, op)))
  }
}
