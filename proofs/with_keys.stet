// The lemmas that a KeyedCompactor's stretches go on standing for the original log.
part of compaction

// Without this, the prover looks for a history instead of using the one that it has.
proof fn same_arguments<Op: Owned, K: Key + Copy + Owned>(
  compacted: Compacted<Op>,
  stored_log: [Op],
  stored_rules: KeyedRules<Op, K>,
  log: [Op],
  rules: KeyedRules<Op, K>,
) {
  require identical(stored_log, log), identical(stored_rules, rules)
  require compacted.is_reduction_of(stored_log, stored_rules)
  require compacted.records_moves_from(stored_log, stored_rules)
  claim compacted.is_reduction_of(log, rules), compacted.records_moves_from(log, rules)
}

proof fn still_stands_for<Op: Owned, K: Key + Copy + Owned>(
  before: Contents<Op>,
  after: Contents<Op>,
  original: [Op],
  start: Int,
  end: Int,
  rules: KeyedRules<Op, K>,
) {
  require stands_for(before, original, start, end, rules)
  require before.ledger().becomes(rules, after.ledger()), after.keeps_accounts(before)
  claim stands_for(after, original, start, end, rules)

  recording.in_turn(rules, untouched(original, start, end), before.ledger(), after.ledger())
}

proof fn sides_stand_for<Op: Owned, K: Key + Copy + Owned>(
  whole: Contents<Op>,
  original: [Op],
  start: Int,
  position: Int,
  end: Int,
  rules: KeyedRules<Op, K>,
) {
  require stands_for(whole, original, start, end, rules), start < position < end
  claim every left: Contents<Op> {
    every right: Contents<Op> {
      if whole.is_split_into(left, right, position) and not whole.crosses(position) {
        stands_for(left, original, start, position, rules)
          and stands_for(right, original, position, end, rules)
      }
    }
  } by {
    stretch_contents.split_keeps_record(whole, left, right, original, start, position, end, rules)
  }
}
