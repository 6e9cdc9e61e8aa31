// Compaction of operations that say which keys they touch.
part of compaction

// What an operation reads or writes: `:only` those in a list, or `:everything`. Two operations are
// related if they share a key, or if either touches everything.
pub type Keys<K> = declared.Keys<K>

// The three rules together with the key function, which is what the claims speak of.
pub type KeyedRules<Op: Owned, K: Key + Copy + Owned> = declared.KeyedRules<Op, K>

// Shortens a log as `compact` does, but only asks the rules about related operations. The others
// can trade places and don't merge, so they have to do the same in either order, in every state.
// Only the entries that are related to one of a pair count toward the reach.
pub fn compact_with_keys<Op: Owned, K: Key + Copy + Owned>(
  take log: List<Op>,
  protected: [Int],
  rules: Rules<Op>,
  take keys: fn(Op) -> Keys<K>,
  reach: Reach = any_distance,
) -> Compacted<Op> fails PositionOutOfRange {
  spec keyed = KeyedRules { rules, keys: old keys }

  claim fails == any position in protected { position < 0 or position > log.size }
  claim if succeeds {
    result.is_reduction_of(log, keyed) and result.log.size <= log.size
  }

  claim if succeeds { result.accounts_for(log) }
  claim if succeeds {
    result.records_moves_from(log, keyed) and result.respects_positions()
  }

  claim if succeeds {
    every position: Int {
      result.positions.has(position) == is_protected(position, protected, log.size)
    }
  }

  claim before Rules<Op>.ask_cancels(_, one, other) { are_related(keyed, one, other) }
  claim before Rules<Op>.ask_combine(_, one, other) { are_related(keyed, one, other) }
  claim before Rules<Op>.ask_commutes(_, one, other) { are_related(keyed, one, other) }
  claim terminates

  var compactor = KeyedCompactor.new(log, protected, rules, keys, reach)
  spec begun = compactor
  while not compactor.is_done() {
    spec work = compactor.work_left()
    spec stages = compactor.stages_left()

    invariant compactor.has_same_job(begun)
    decreases (
      stages,
      work.entries,
      work.unentered,
      work.sweeps,
      work.queued,
      work.postponable,
      work.postponed,
      work.pairs,
      work.trades,
    )

    compactor.step()
  }

  spec finished = compactor
  compacted = compactor.into_result()
  proof same_arguments(compacted, finished.split.original.log, finished.rules, old log, keyed)
  compacted
}

// Does the work of `compact_with_keys` in as many installments as the caller likes. The key
// function counts as a rule.
pub type KeyedCompactor<Op: Owned, K: Key + Copy + Owned> {
  // This is for an importer's claims, so ours only say that it stays the log that was given.
  // splitting.stet says why the rest need a record of their own.
  pub readonly original: ProofOnly<List<Op>>,
  pub readonly rules: KeyedRules<Op, K>,
  pub readonly reach: Reach,
  split: SplitLog<Op>,
  // Only the current stretch is indexed. While it's here, an empty one holds its place in the list.
  open: KeyedStretch<Op, K>? = none,
}
  claim identical(@original, @split.original.log)
  claim @open is none or @split.current < @split.stretches.size
  claim every part in @split.stretches { part.is_unstarted() }
  claim if @open is some(part) {
    part.is_sound(@rules) and part.end == @split.stretches[@split.current].end
  }
  claim every at, part in @split.stretches {
    contents = if at == @split.current and @open is some(open) {
      open.contents()
    } else {
      part.contents()
    }

    stands_for(contents, @split.original.log, covered_by(@split.stretches, at), part.end, @rules)
  }

// What these methods share with a Compactor's is in SplitLog. They still state their own claims,
// since those speak of each one's own rules and steps, and are what an importer's proofs go by.

// The arguments are those of `compact_with_keys`. This calls none of the rules.
pub fn KeyedCompactor.new(
  take log: List<Op>,
  protected: [Int],
  take rules: Rules<Op>,
  take keys: fn(Op) -> Keys<K>,
  reach: Reach = any_distance,
) -> KeyedCompactor<Op, K> fails PositionOutOfRange {
  claim fails == any position in protected { position < 0 or position > log.size }
  claim if succeeds {
    identical(result.original, log)
      and identical(result.split.original.log, log)
      and identical(result.rules, KeyedRules { rules, keys })
      and result.reach == reach
  }

  claim if succeeds {
    every position: Int {
      result.protects(position) == is_protected(position, protected, log.size)
    }
  }

  split = SplitLog.new(log, protected)
  keyed = KeyedRules { rules, keys }
  proof starts_with_no_moves(split, keyed)
  KeyedCompactor { original: proof_only(split.original.log), rules: keyed, reach, split }
}

// Whether there's nothing left to merge.
pub fn KeyedCompactor.is_done(self) -> Bool { @split.is_done() }

// Takes that many steps, or fewer if it's done sooner. A step calls each rule at most once.
pub fn KeyedCompactor.advance(edit self, steps: Size) {
  claim @has_same_job(old self)
  claim if steps > 0 and not (old self).is_done() { @is_further_than(old self) }
  claim KeyedCompactor.step.calls.size <= steps
  claim if not @is_done() { KeyedCompactor.step.calls.size == steps }
  claim terminates
  claim before Rules<Op>.ask_cancels(_, one, other) { are_related(old @rules, one, other) }
  claim before Rules<Op>.ask_combine(_, one, other) { are_related(old @rules, one, other) }
  claim before Rules<Op>.ask_commutes(_, one, other) { are_related(old @rules, one, other) }
  claim Rules.ask_cancels.calls.size <= steps,
    Rules.ask_combine.calls.size <= steps,
    Rules.ask_commutes.calls.size <= steps,
    KeyedRules.ask_keys.calls.size <= steps

  for taken in 0..steps {
    invariant @has_same_job(old self)
    invariant if taken == 0 { identical(self, old self) } else { @is_further_than(old self) }
    invariant KeyedCompactor.step.calls.size == taken
    invariant Rules.ask_cancels.calls.size <= taken,
      Rules.ask_combine.calls.size <= taken,
      Rules.ask_commutes.calls.size <= taken,
      KeyedRules.ask_keys.calls.size <= taken

    if @is_done() { return }
    @step()
  }
}

// Protects one more position of the original log, and calls none of the rules. A refusal changes
// nothing.
pub fn KeyedCompactor.protect(edit self, position: Int) fails PositionOutOfRange | PositionCrossed {
  claim (fails PositionOutOfRange) == (position < 0 or position > @split.log_size)
  claim (fails PositionCrossed)
    == (0 <= position <= @split.log_size and (old self).has_crossed(position))
  claim if fails or (old self).protects(position) { identical(self, old self) }
  claim if succeeds {
    every other: Int {
      @protects(other) == ((old self).protects(other) or other == position)
    }
  }

  claim identical(@original, old @original), identical(@split.original, old @split.original)
  claim identical(@rules, old @rules), @reach == old @reach
  claim @is_done() == (old self).is_done()
  claim terminates

  spec held = range_list(0, @split.stretches.size).map(at => @contents_at(at))
  proof only_one_can_cross(@split, held, @rules, position)
  at = @split.stretch_around(position) else return
  spec before = @split.stretches
  spec whole = @contents_at(at)
  spec start = covered_by(@split.stretches, at)
  prove stands_for(whole, @split.original.log, start, before[at].end, @rules)
  proof sides_stand_for(whole, @split.original.log, start, position, before[at].end, @rules)

  if at == @split.current and edit @open is some(part) {
    if part.has_crossed(position) { fail PositionCrossed { position } }

    // Only one side can keep the index, and it goes to the first that has work left.
    if part.has_left_behind(position) {
      @split.stretches.insert(at, part.split_off_finished(position))
      @split.current += 1
      prove whole.is_split_into(@split.stretches[at].contents(), part.contents(), position)
    } else {
      @split.stretches[at] = part.split_off(position)
      @split.stretches.insert(at, Stretch<Op>.new([], position))
      prove whole.is_split_into(part.contents(), @split.stretches[at + 1].contents(), position)
    }
  } else {
    @split.divide(at, position)
  }

  prove is_split(@split.stretches, before, at, position)
}

// Returns the log as it stands, and calls none of the rules. If the compactor isn't done, the
// result is just as correct, but may be longer.
pub fn KeyedCompactor.into_result(take self) -> Compacted<Op> {
  claim result.is_reduction_of(@split.original.log, @rules), result.log.size <= @split.log_size
  claim result.accounts_for(@split.original.log)
  claim result.records_moves_from(@split.original.log, @rules), result.respects_positions()
  claim every position: Int { result.positions.has(position) == @protects(position) }
  claim every position: Int { result.ledger().crosses(position) == @has_crossed(position) }

  spec before = self
  spec original = @split.original.log
  var split = take @split
  if take @open is some(part) { split.stretches[split.current] = part.into_stretch() }
  spec parts = split.stretches
  prove every at, part in parts { identical(part.contents(), before.contents_at(at)) }
  prove every at, part in parts {
    stands_for(part.contents(), original, covered_by(parts, at), part.end, before.rules)
  }

  compacted = Pieces { split }.joined()
  proof joining_keeps_moves(compacted, parts, original, before.rules)
  compacted
}

fn KeyedCompactor.step(edit self) {
  require not @is_done()
  claim @has_same_job(old self), @is_further_than(old self)
  claim before Rules<Op>.ask_cancels(_, one, other) { are_related(old @rules, one, other) }
  claim before Rules<Op>.ask_combine(_, one, other) { are_related(old @rules, one, other) }
  claim before Rules<Op>.ask_commutes(_, one, other) { are_related(old @rules, one, other) }
  claim Rules.ask_cancels.calls.size <= 1,
    Rules.ask_combine.calls.size <= 1,
    Rules.ask_commutes.calls.size <= 1,
    KeyedRules.ask_keys.calls.size <= 1

  if edit @open is some(part) and not part.is_done() {
    spec before = part.contents()
    part.step(@rules, @reach)
    proof still_stands_for(
      before,
      part.contents(),
      @split.original.log,
      covered_by(@split.stretches, @split.current),
      part.end,
      @rules,
    )
  } else if @open.take() is some(part) {
    @split.stretches[@split.current] = part.into_stretch()
    @split.current += 1
  } else {
    placeholder = Stretch<Op>.new([], @split.stretches[@split.current].end)
    @open = KeyedStretch<Op, K>.new(replace(edit @split.stretches[@split.current], placeholder))
  }
}

// The claims above are written in terms of these definitions, which are never compiled.

pub spec fn KeyedCompactor.protects(self, position: Int) -> Bool {
  has_end(@split.stretches, position)
}

// Whether an entry or a canceled group has originals on both sides of the position by now.
pub spec fn KeyedCompactor.has_crossed(self, position: Int) -> Bool {
  any at in 0..@split.stretches.size { @contents_at(at).crosses(position) }
}

spec fn KeyedCompactor.contents_at(self, at: Int) -> Contents<Op> {
  require 0 <= at < @split.stretches.size

  if at == @split.current and @open is some(part) {
    part.contents()
  } else {
    @split.stretches[at].contents()
  }
}

// Whether the two were made from the same arguments.
pub spec fn KeyedCompactor.has_same_job(self, other: KeyedCompactor<Op, K>) -> Bool {
  identical(@original, other.original)
    and identical(@rules, other.rules)
    and @reach == other.reach
    and @split.is_split_as(other.split)
}

// No compactor can go further and further forever, which is why `compact_with_keys` ends.
pub spec fn KeyedCompactor.is_further_than(self, other: KeyedCompactor<Op, K>) -> Bool {
  @stages_left() < other.stages_left()
    or (@stages_left() == other.stages_left() and @work_left().is_less_than(other.work_left()))
}

// Each stretch is opened and then closed.
spec fn KeyedCompactor.stages_left(self) -> Int {
  2 * (@split.stretches.size - @split.current) - if @open is none { 0 } else { 1 }
}

spec fn KeyedCompactor.work_left(self) -> KeyedWork {
  if @open is some(part) { part.work_left() } else { KeyedWork {} }
}

// Whether the contents are what the rules can make of the originals from `start` to `end`.
spec fn stands_for<Op: Owned, K: Key + Copy + Owned>(
  contents: Contents<Op>,
  original: [Op],
  start: Int,
  end: Int,
  rules: KeyedRules<Op, K>,
) -> Bool {
  opaque

  0 <= start < end <= original.size
    and untouched(original, start, end).becomes(rules, contents.ledger())
    and contents.accounts_for(original, start, end)
}
