// Shortens a log of operations, by rules that say when two of them cancel, combine into one or can
// trade places.

pub module

import ./keyed_stretch { KeyedStretch, KeyedWork }
import ./meaning {
  Declares, Ledger, Meeting, are_related, ascending, is_allowed, is_entry_for, is_settled, reduces,
  times_listed, untouched,
}
import ./proofs/recording
import ./rules as declared
import ./stretch { Stretch, Work }
import ./stretch_contents { Contents, Entry }

part with_keys, splitting, joining, proofs/with_keys, proofs/splitting, proofs/joining

pub type Rules<Op: Owned> = declared.Rules<Op>

// How many places apart two operations may be, and still be tried as a pair. Neighbors are 1 apart.
pub type Reach = declared.Reach

pub const any_distance: Reach = Int.max_value()

// What became of an original. The number is the index of its entry in the shorter log.
pub type Fate = kept(Int) | combined(Int) | canceled

// The shorter log and its record. An original is named by its index in the log that was given.
pub data Compacted<Op: Owned> {
  log: List<Op>,
  // Where each protected position is in `log`, by where it was. The start and the end are here too.
  positions: Map<Int, Int>,
  // For each entry of `log`, the originals that it replaces, in ascending order.
  replaces: List<List<Int>>,
  // Groups of originals that together came to nothing, each in ascending order.
  canceled: List<List<Int>>,
  // For each original, what became of it.
  fates: List<Fate>,
}

// A protected position has to be from 0 to the size of the log.
pub data PositionOutOfRange { position: Int, log_size: Size }

PositionOutOfRange is Shown {
  fn text(self) -> Text {
    "protected position {@position} is outside a log of size {@log_size}"
  }
}

// It's too late to protect a position once operations from both sides of it have merged, since no
// place in the shorter log then has its state.
pub data PositionCrossed { position: Int }

PositionCrossed is Shown {
  fn text(self) -> Text {
    "position {@position} can't be protected, since operations have already merged across it"
  }
}

// Shortens a log. If the rules are truthful, replaying to any protected position, or to the end,
// gives the same state as before. A position is the number of operations that a reader has
// replayed. They can be in any order, and may repeat.
pub fn compact<Op: Owned>(
  take log: List<Op>,
  protected: [Int],
  rules: Rules<Op>,
  reach: Reach = any_distance,
) -> Compacted<Op> fails PositionOutOfRange {
  claim fails == any position in protected { position < 0 or position > log.size }
  claim if succeeds {
    result.is_reduction_of(log, rules) and result.log.size <= log.size
  }

  claim if succeeds { result.accounts_for(log) }
  claim if succeeds {
    result.records_moves_from(log, rules) and result.respects_positions()
  }

  claim if succeeds { result.is_fully_merged(rules, reach) }

  claim if succeeds {
    every position: Int {
      result.positions.has(position) == is_protected(position, protected, log.size)
    }
  }

  claim terminates

  var compactor = Compactor.new(log, protected, rules, reach)
  while not compactor.is_done() {
    spec work = compactor.work_left()

    decreases (
      compactor.split.stretches.size - compactor.split.current,
      work.entries,
      work.rechecks,
      work.searches,
      work.pairs,
      work.trades,
    )

    compactor.step()
  }

  compactor.into_result()
}

// Does the work of `compact` in as many installments as the caller likes.
pub type Compactor<Op: Owned> {
  // This is for an importer's claims, so ours only say that it stays the log that was given.
  // splitting.stet says why the rest need a record of their own.
  pub readonly original: ProofOnly<List<Op>>,
  pub readonly rules: Rules<Op>,
  pub readonly reach: Reach,
  split: SplitLog<Op>,
}
  claim identical(@original, @split.original.log)
  claim every at, part in @split.stretches {
    part.is_thorough(@rules, @reach) and (at >= @split.current or part.is_done())
  }
  claim every at, part in @split.stretches {
    part.stands_for(@split.original.log, covered_by(@split.stretches, at), @rules)
  }
  claim @split.accounts_for_all()

// The arguments are those of `compact`. This calls none of the rules.
pub fn Compactor.new(
  take log: List<Op>,
  protected: [Int],
  take rules: Rules<Op>,
  reach: Reach = any_distance,
) -> Compactor<Op> fails PositionOutOfRange {
  claim fails == any position in protected { position < 0 or position > log.size }
  claim if succeeds {
    identical(result.original, log)
      and identical(result.split.original.log, log)
      and identical(result.rules, rules)
      and result.reach == reach
  }

  claim if succeeds {
    every position: Int {
      result.protects(position) == is_protected(position, protected, log.size)
    }
  }

  split = SplitLog.new(log, protected)
  proof starts_with_no_moves(split, rules)
  Compactor { original: proof_only(split.original.log), rules, reach, split }
}

// Whether there's nothing left to merge.
pub fn Compactor.is_done(self) -> Bool { @split.is_done() }

// Takes that many steps, or fewer if it's done sooner. A step calls each rule at most once.
pub fn Compactor.advance(edit self, steps: Size) {
  claim @has_same_job(old self)
  claim if steps > 0 and not (old self).is_done() { @is_further_than(old self) }
  claim Compactor.step.calls.size <= steps
  claim if not @is_done() { Compactor.step.calls.size == steps }
  claim terminates
  claim Rules.ask_cancels.calls.size <= steps,
    Rules.ask_combine.calls.size <= steps,
    Rules.ask_commutes.calls.size <= steps

  for taken in 0..steps {
    invariant @has_same_job(old self)
    invariant if taken == 0 { identical(self, old self) } else { @is_further_than(old self) }
    invariant Compactor.step.calls.size == taken
    invariant Rules.ask_cancels.calls.size <= taken,
      Rules.ask_combine.calls.size <= taken,
      Rules.ask_commutes.calls.size <= taken

    if @is_done() { return }
    @step()
  }
}

// Protects one more position of the original log, and calls none of the rules. A refusal changes
// nothing.
pub fn Compactor.protect(edit self, position: Int) fails PositionOutOfRange | PositionCrossed {
  claim (fails PositionOutOfRange) == (position < 0 or position > @split.log_size)
  claim (fails PositionCrossed)
    == (0 <= position <= @split.log_size and (old self).has_crossed(position))
  claim if fails or (old self).protects(position) { identical(self, old self) }
  claim if succeeds {
    every other: Int {
      @protects(other) == ((old self).protects(other) or other == position)
    }
  }

  claim identical(@original, old @original), identical(@split.original, old @split.original)
  claim identical(@rules, old @rules), @reach == old @reach
  claim @is_done() == (old self).is_done()
  claim terminates

  spec before = @split.stretches
  proof only_one_can_cross(@split, before.map(part => part.contents()), @rules, position)
  at = @split.stretch_around(position) else return
  @split.divide(at, position)
  spec left = @split.stretches[at]
  spec right = @split.stretches[at + 1]
  proof stretch.split_keeps_progress(before[at], left, right, @rules, @reach)
  proof stretch_contents.split_keeps_record(
    before[at].contents(),
    left.contents(),
    right.contents(),
    @split.original.log,
    covered_by(before, at),
    position,
    right.end,
    @rules,
  )
}

// Returns the log as it stands, and calls none of the rules. If the compactor isn't done, the
// result is just as correct, but may be longer.
pub fn Compactor.into_result(take self) -> Compacted<Op> {
  claim result.is_reduction_of(@split.original.log, @rules), result.log.size <= @split.log_size
  claim result.accounts_for(@split.original.log)
  claim result.records_moves_from(@split.original.log, @rules), result.respects_positions()
  claim if @is_done() { result.is_fully_merged(@rules, @reach) }
  claim every position: Int { result.positions.has(position) == @protects(position) }
  claim every position: Int { result.ledger().crosses(position) == @has_crossed(position) }

  spec before = self
  spec parts = @split.stretches
  spec original = @split.original.log
  compacted = Pieces { split: take @split }.joined()
  proof joining_keeps_moves(compacted, parts, original, before.rules)
  proof if before.is_done() {
    joining_keeps_merged(compacted, parts, original, before.rules, before.reach)
  }

  compacted
}

fn Compactor.step(edit self) {
  require not @is_done()
  claim @has_same_job(old self), @is_further_than(old self)
  claim Rules.ask_cancels.calls.size <= 1,
    Rules.ask_combine.calls.size <= 1,
    Rules.ask_commutes.calls.size <= 1

  spec original = @split.original.log
  spec start = covered_by(@split.stretches, @split.current)
  edit part = @split.stretches[@split.current]
  spec before = part

  // The proof takes several times as long unless it's told this before the step and after it.
  prove before.stands_for(original, start, @rules) and before.accounts_for(original, start)
  part.step(@rules, @reach)
  proof recording.in_turn(
    @rules,
    untouched(original, start, part.end),
    before.ledger(),
    part.ledger(),
  )

  // The step has kept it true.
  prove part.stands_for(original, start, @rules) and part.accounts_for(original, start)
  if part.is_done() { @split.current += 1 }
}

// The claims above are written in terms of these definitions, which are never compiled.

pub spec fn is_protected(position: Int, protected: [Int], log_size: Int) -> Bool {
  position == 0 or position == log_size or protected.has(position)
}

// Whether the log up to each position was made from the original up to that position, by moves that
// the rules declare. meaning.keeps_state shows that the two then give the same state.
pub spec fn Compacted.is_reduction_of(self, original: [Op], rules: any Declares<Op>) -> Bool {
  @positions.get(original.size) == @log.size and every from, to in @positions {
    0 <= to <= from <= original.size
      and to <= @log.size
      and reduces(rules, original[..from], @log[..to])
  }
}

// Whether one series of declared moves makes both the log and the record. So each entry, and each
// canceled group, lists in ascending order the very originals that went into it.
pub spec fn Compacted.records_moves_from(self, original: [Op], rules: any Declares<Op>) -> Bool {
  untouched(original, 0, original.size).becomes(rules, @ledger())
}

// Whether no original has crossed a protected position. An entry is on the same side of each one as
// all the originals that it replaces, and no canceled group has originals on both sides.
pub spec fn Compacted.respects_positions(self) -> Bool {
  every from, to in @positions {
    (every at, group in @replaces {
      every index in group { (index < from) == (at < to) }
    })
      and every group in @canceled {
        every index in group { (index < from) == (group[0] < from) }
      }
  }
}

pub spec fn Compacted.ledger(self) -> Ledger<Op> {
  Ledger { log: @log, replaces: @replaces, canceled: @canceled }
}

// Whether each original is listed exactly once, and its fate says where.
pub spec fn Compacted.accounts_for(self, original: [Op]) -> Bool {
  @lists_each_once(original.size)
    and @matches(original)
    and @fates.size == original.size
    and every index, fate in @fates { is_fate(fate, index, @replaces) }
}

spec fn Compacted.listings(self, index: Int) -> Int {
  times_listed(@replaces, index) + times_listed(@canceled, index)
}

spec fn Compacted.lists_each_once(self, count: Int) -> Bool {
  every index: Int {
    @listings(index) == if 0 <= index < count { 1 } else { 0 }
  }
}

spec fn Compacted.matches(self, original: [Op]) -> Bool {
  @replaces.size == @log.size and every at, op in @log { is_entry_for(op, @replaces[at], original) }
}

spec fn is_fate(fate: Fate, index: Int, replaces: [List<Int>]) -> Bool {
  match fate {
    :kept(at) => 0 <= at < replaces.size and replaces[at] == [index]
    :combined(at) => 0 <= at < replaces.size and replaces[at].size >= 2 and replaces[at].has(index)
    :canceled => every group in replaces { not group.has(index) }
  }
}

// Whether any pair within reach that could still meet and merge has a protected position between.
pub spec fn Compacted.is_fully_merged(self, rules: any Declares<Op>, reach: Int) -> Bool {
  every meeting: Meeting {
    if meeting.later - meeting.earlier <= reach and is_allowed(rules, @log, meeting) {
      any _, position in @positions { meeting.earlier < position <= meeting.later }
    }
  }
}

pub spec fn Compactor.protects(self, position: Int) -> Bool { has_end(@split.stretches, position) }

// Whether an entry or a canceled group has originals on both sides of the position by now.
pub spec fn Compactor.has_crossed(self, position: Int) -> Bool {
  any part in @split.stretches { part.contents().crosses(position) }
}

// Whether the two were made from the same arguments.
pub spec fn Compactor.has_same_job(self, other: Compactor<Op>) -> Bool {
  identical(@original, other.original)
    and identical(@rules, other.rules)
    and @reach == other.reach
    and @split.is_split_as(other.split)
}

// No compactor can go further and further forever, which is why `compact` ends.
pub spec fn Compactor.is_further_than(self, other: Compactor<Op>) -> Bool {
  @split.current > other.split.current
    or (@split.current == other.split.current and @work_left().is_less_than(other.work_left()))
}

spec fn Compactor.work_left(self) -> Work {
  if @split.current < @split.stretches.size { return @split.stretches[@split.current].work_left() }
  Work { entries: 0, rechecks: 0, searches: 0, pairs: 0, trades: 0 }
}
