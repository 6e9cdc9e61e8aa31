// Shortens a log of operations, by rules that say when two of them cancel, combine into one or can
// trade places.

pub module

import ./keyed_stretch { KeyedStretch, KeyedWork }
import ./meaning {
  Declares, Ledger, Meeting, are_related, ascending, is_allowed, is_entry_for, is_settled, reduces,
  times_listed, untouched,
}
import ./proofs/recording
import ./rules as declared
import ./stretch { Stretch, Work }
import ./stretch_contents { Contents, Entry }

part with_keys, proofs/compaction

pub type Rules<Op: Owned> = declared.Rules<Op>

// How many places apart two operations may be, and still be tried as a pair. Neighbors are 1 apart.
pub type Reach = declared.Reach

pub const any_distance: Reach = Int.max_value()

// What became of an original. The number is the index of its entry in the shorter log.
pub type Fate = kept(Int) | combined(Int) | canceled

// The shorter log and its record. An original is named by its index in the log that was given.
pub data Compacted<Op: Owned> {
  log: List<Op>,
  // Where each protected position is in `log`, by where it was. The start and the end are here too.
  positions: Map<Int, Int>,
  // For each entry of `log`, the originals that it replaces, in ascending order.
  replaces: List<List<Int>>,
  // Groups of originals that together came to nothing, each in ascending order.
  canceled: List<List<Int>>,
  // For each original, what became of it.
  fates: List<Fate>,
}

// A protected position has to be from 0 to the size of the log.
pub data PositionOutOfRange { position: Int, log_size: Size }

PositionOutOfRange is Shown {
  fn text(self) -> Text {
    "protected position {@position} is outside a log of size {@log_size}"
  }
}

// It's too late to protect a position once operations from both sides of it have merged, since no
// place in the shorter log then has its state.
pub data PositionCrossed { position: Int }

PositionCrossed is Shown {
  fn text(self) -> Text {
    "position {@position} can't be protected, since operations have already merged across it"
  }
}

// Shortens a log. If the rules are truthful, replaying to any protected position, or to the end,
// gives the same state as before. A position is the number of operations that a reader has
// replayed. They can be in any order, and may repeat.
pub fn compact<Op: Owned>(
  take log: List<Op>,
  protected: [Int],
  rules: Rules<Op>,
  reach: Reach = any_distance,
) -> Compacted<Op> fails PositionOutOfRange {
  claim fails == any position in protected { position < 0 or position > log.size }
  claim if succeeds {
    result.is_reduction_of(log, rules) and result.log.size <= log.size
  }

  claim if succeeds { result.accounts_for(log) }
  claim if succeeds {
    result.records_moves_from(log, rules) and result.respects_positions()
  }

  claim if succeeds { result.is_fully_merged(rules, reach) }

  claim if succeeds {
    every position: Int {
      result.positions.has(position) == is_protected(position, protected, log.size)
    }
  }

  claim terminates

  var compactor = Compactor.new(log, protected, rules, reach)
  while not compactor.is_done() {
    spec work = compactor.work_left()

    decreases (
      compactor.stretches.size - compactor.current,
      work.entries,
      work.rechecks,
      work.searches,
      work.pairs,
      work.trades,
    )

    compactor.step()
  }

  compactor.into_result()
}

// The original log, as the proofs use it. In a bare ProofOnly, an operation that's a text or a list
// could be longer than any real one, so it couldn't be shown to a rule. In a record it can't be.
data Given<Op: Owned> { log: List<Op> }

// Does the work of `compact` in as many installments as the caller likes.
pub type Compactor<Op: Owned> {
  pub readonly original: ProofOnly<List<Op>>,
  given: ProofOnly<Given<Op>>,
  pub readonly rules: Rules<Op>,
  pub readonly reach: Reach,
  log_size: Size,
  stretches: List<Stretch<Op>>,
  // The stretches before this one are done.
  current: Size = 0,
}
  claim identical(@original, @given.log)
  claim @current <= @stretches.size, @log_size == @original.size
  claim every at, part in @stretches {
    part.is_thorough(@rules, @reach) and (at >= @current or part.is_done())
  }
  claim covered_by(@stretches, @stretches.size) == @log_size
  claim every at, part in @stretches {
    part.stands_for(@given.log, covered_by(@stretches, at), @rules)
  }
  claim every at, part in @stretches { part.accounts_for(@given.log, covered_by(@stretches, at)) }

// The arguments are those of `compact`. This calls none of the rules.
pub fn Compactor.new(
  take log: List<Op>,
  protected: [Int],
  take rules: Rules<Op>,
  reach: Reach = any_distance,
) -> Compactor<Op> fails PositionOutOfRange {
  claim fails == any position in protected { position < 0 or position > log.size }
  claim if succeeds {
    identical(result.original, log)
      and identical(result.given.log, log)
      and identical(result.rules, rules)
      and result.reach == reach
  }

  claim if succeeds {
    every position: Int {
      result.protects(position) == is_protected(position, protected, log.size)
    }
  }

  original: ProofOnly<List<Op>> = proof_only(log)
  given: ProofOnly<Given<Op>> = proof_only(Given { log })
  log_size = log.size
  is_end = stretch_ends(protected, log_size)
  stretches = split(log, is_end)
  prove every at, part in stretches {
    part.stands_for(given.log, covered_by(stretches, at), rules)
  } by {
    recording.by_nothing(rules, part.ledger())
  }

  Compactor { original, given, rules, reach, log_size, stretches }
}

// Whether there's nothing left to merge.
pub fn Compactor.is_done(self) -> Bool { @current == @stretches.size }

// Takes that many steps, or fewer if it's done sooner. A step calls each rule at most once.
pub fn Compactor.advance(edit self, steps: Size) {
  claim @has_same_job(old self)
  claim if steps > 0 and not (old self).is_done() { @is_further_than(old self) }
  claim Compactor.step.calls.size <= steps
  claim if not @is_done() { Compactor.step.calls.size == steps }
  claim terminates
  claim Rules.ask_cancels.calls.size <= steps,
    Rules.ask_combine.calls.size <= steps,
    Rules.ask_commutes.calls.size <= steps

  for taken in 0..steps {
    invariant @has_same_job(old self)
    invariant if taken == 0 { identical(self, old self) } else { @is_further_than(old self) }
    invariant Compactor.step.calls.size == taken
    invariant Rules.ask_cancels.calls.size <= taken,
      Rules.ask_combine.calls.size <= taken,
      Rules.ask_commutes.calls.size <= taken

    if @is_done() { return }
    @step()
  }
}

// Protects one more position of the original log, and calls none of the rules. A refusal changes
// nothing.
pub fn Compactor.protect(edit self, position: Int) fails PositionOutOfRange | PositionCrossed {
  claim (fails PositionOutOfRange) == (position < 0 or position > @original.size)
  claim (fails PositionCrossed)
    == (0 <= position <= @original.size and (old self).has_crossed(position))
  claim if fails or (old self).protects(position) { identical(self, old self) }
  claim if succeeds {
    every other: Int {
      @protects(other) == ((old self).protects(other) or other == position)
    }
  }

  claim identical(@original, old @original), identical(@given, old @given)
  claim identical(@rules, old @rules), @reach == old @reach
  claim @is_done() == (old self).is_done()
  claim terminates

  spec before = @stretches
  proof ends_rise(before)
  prove every at, part in before {
    if part.contents().crosses(position) { covered_by(before, at) < position < part.end }
  } by {
    stretch_contents.crosses_only_inside(
      part.contents(),
      @given.log,
      covered_by(before, at),
      part.end,
      @rules,
      position,
    )
  }

  at = stretch_around(@stretches, position, @log_size) else return
  split_stretch(edit @stretches, at, position)
  spec left = @stretches[at]
  spec right = @stretches[at + 1]
  proof stretch.split_keeps_progress(before[at], left, right, @rules, @reach)
  proof stretch_contents.split_keeps_record(
    before[at].contents(),
    left.contents(),
    right.contents(),
    @given.log,
    covered_by(before, at),
    position,
    right.end,
    @rules,
  )
  if at < @current { @current += 1 }
}

// Returns the log as it stands, and calls none of the rules. If the compactor isn't done, the
// result is just as correct, but may be longer.
pub fn Compactor.into_result(take self) -> Compacted<Op> {
  claim result.is_reduction_of(@given.log, @rules), result.log.size <= @original.size
  claim result.accounts_for(@given.log)
  claim result.records_moves_from(@given.log, @rules), result.respects_positions()
  claim if @is_done() { result.is_fully_merged(@rules, @reach) }
  claim every position: Int { result.positions.has(position) == @protects(position) }
  claim every position: Int { result.ledger().crosses(position) == @has_crossed(position) }

  spec before = self
  compacted = Pieces { given: @given, log_size: @log_size, stretches: take @stretches }.joined()
  proof joining_keeps_moves(compacted, before.stretches, before.given.log, before.rules)
  proof joining_keeps_crossings(compacted, before.stretches)
  proof if before.is_done() {
    joining_keeps_merged(compacted, before.stretches, before.given.log, before.rules, before.reach)
  }

  compacted
}

fn Compactor.step(edit self) {
  require not @is_done()
  claim @has_same_job(old self), @is_further_than(old self)
  claim Rules.ask_cancels.calls.size <= 1,
    Rules.ask_combine.calls.size <= 1,
    Rules.ask_commutes.calls.size <= 1

  spec start = covered_by(@stretches, @current)
  edit part = @stretches[@current]
  spec before = part
  part.step(@rules, @reach)
  proof recording.in_turn(
    @rules,
    untouched(@given.log, start, part.end),
    before.ledger(),
    part.ledger(),
  )
  if part.is_done() { @current += 1 }
}

// For each position from 0 to log_size, whether a stretch has to end there.
fn stretch_ends(protected: [Int], log_size: Size) -> List<Bool> fails PositionOutOfRange {
  claim fails == any position in protected { position < 0 or position > log_size }
  claim if succeeds { result.size == log_size + 1 }
  claim if succeeds {
    every position in 1..=log_size {
      result[position] == is_protected(position, protected, log_size)
    }
  }

  var is_end = List.filled(log_size + 1, false)
  is_end[log_size] = true
  for position in protected {
    if not (0 <= position <= log_size) { fail PositionOutOfRange { position, log_size } }
    is_end[position] = true
  }

  is_end
}

// Each stretch is compacted by itself, which is why nothing can cross a protected position.
fn split<Op: Owned>(take log: List<Op>, is_end: [Bool]) -> List<Stretch<Op>> {
  require is_end.size == log.size + 1, is_end[log.size]
  claim covered_by(result, result.size) == log.size
  claim every at, part in result { part.is_untouched(log, covered_by(result, at)) }
  claim every position in 1..=log.size { has_end(result, position) == is_end[position] }

  var stretches = List<Stretch<Op>>(), entries = List<Entry<Op>>()
  for index, op in take log {
    invariant covered_by(stretches, stretches.size) == index - entries.size
    invariant every at, entry in entries { entry.originals == [index - entries.size + at] }
    invariant every other: Int {
      entries.sum(entry => entry.originals.count_of(other))
        == if index - entries.size <= other < index { 1 } else { 0 }
    }

    invariant every at, entry in entries {
      identical(entry.op, (old log)[index - entries.size + at])
    }

    invariant every at, part in stretches {
      part.is_untouched(old log, covered_by(stretches, at)) and part.end <= index
    }

    entries.push(Entry { op, originals: [index] })
    if is_end[index + 1] {
      stretches.push(Stretch.new(replace(edit entries, []), index + 1))
    }
  }

  stretches
}

// The index of the stretch that a position is inside, or none if it's protected already.
fn stretch_around<Op: Owned>(stretches: [Stretch<Op>], position: Int, log_size: Size) -> Size?
    fails PositionOutOfRange {
  claim fails == (position < 0 or position > log_size)
  claim if succeeds and covered_by(stretches, stretches.size) == log_size {
    (result is none) == has_end(stretches, position)
  }

  claim if succeeds and result is some(at) {
    at < stretches.size and covered_by(stretches, at) < position < stretches[at].end
  }

  if not (0 <= position <= log_size) { fail PositionOutOfRange { position, log_size } }
  if position == 0 or stretches.any(part => part.end == position) { return none }
  stretches.find_where(part => part.end > position)
}

fn split_stretch<Op: Owned>(edit stretches: List<Stretch<Op>>, at: Size, position: Size)
    fails PositionCrossed {
  require at < stretches.size, stretches[at].is_in_range()
  claim fails == (old stretches)[at].contents().crosses(position)
  claim if fails { identical(stretches, old stretches) }
  claim if succeeds {
    is_split(stretches, old stretches, at, position)
      and (old stretches)[at].shares_progress_with(stretches[at], stretches[at + 1])
      and (old stretches)[at].contents()
        .is_split_into(stretches[at].contents(), stretches[at + 1].contents(), position)
  }

  if stretches[at].has_crossed(position) { fail PositionCrossed { position } }
  rest = stretches[at].split_off(position)
  stretches.insert(at + 1, rest)
}

// The stretches of a whole log, wherever the work on them has stopped.
type Pieces<Op: Owned> { given: ProofOnly<Given<Op>>, log_size: Size, stretches: List<Stretch<Op>> }
  claim covered_by(@stretches, @stretches.size) == @log_size, @log_size == @given.log.size
  claim every at, part in @stretches { part.accounts_for(@given.log, covered_by(@stretches, at)) }
  claim every at, part in @stretches { covered_by(@stretches, at) < part.end }

fn Pieces.joined(take self) -> Compacted<Op> {
  claim result.is_joined_from(@stretches), result.accounts_for(@given.log)
  claim every position: Int {
    result.positions.has(position) == has_end(@stretches, position)
  }

  spec stretches = @stretches
  spec original = @given.log
  var compacted = Compacted<Op> {
    log: [],
    positions: Map.of_pairs([(0, 0)]),
    replaces: [],
    canceled: [],
    fates: [],
  }

  spec var joining = Joining<Op> { stages: [compacted] }
  for at, part in take @stretches {
    invariant compacted.lists_each_once(covered_by(stretches, at)), compacted.matches(original)
    invariant joining.is_of(stretches[..at]), identical(joining.stages[at], compacted)
    invariant every position: Int {
      compacted.positions.has(position) == has_end(stretches[..at], position)
    }

    spec before = compacted
    compacted.append(part)
    proof matches_grow(before, compacted, original, stretches[at])
    spec joining = Joining { stages: joining.stages + [compacted] }
  }

  proof listed_are_in_range(compacted, original.size)

  // allow(slow-guard): it's one pass over the record, and Stretch.is_in_range says why it's plain.
  compacted.fates = fates_of(compacted.replaces, @log_size)
  proof by_joining(compacted, stretches, joining)
  compacted
}

fn Compacted.append(edit self, take part: Stretch<Op>) {
  claim identical(@ledger(), (old self).ledger().followed_by(part.ledger()))
  claim every index: Int {
    @listings(index) == (old self).listings(index) + part.contents().listings(index)
  }

  claim every position: Int {
    @positions.get(position)
      == if position == part.end { some(@log.size) } else { (old @positions).get(position) }
  }

  end = part.end
  (entries, canceled) = part.into_parts()
  spec all = entries
  for at, entry in take entries {
    invariant identical(@log, old @log + all[..at].map(each => each.op))
    invariant @replaces == old @replaces + all[..at].map(each => ascending(each.originals))
    invariant every index: Int {
      times_listed(@replaces, index)
        == times_listed(old @replaces, index)
          + all[..at].sum(each => each.originals.count_of(index))
    }

    @log.push(entry.op)
    @replaces.push(entry.originals.sorted())
    proof recording.one_order(all[at].originals, @replaces[@replaces.size - 1])
  }

  for at, group in canceled {
    invariant @canceled == old @canceled + canceled[..at].map(each => ascending(each))
    invariant every index: Int {
      times_listed(@canceled, index)
        == times_listed(old @canceled, index) + times_listed(canceled[..at], index)
    }

    @canceled.push(group.sorted())
  }

  @positions[end] = @log.size
}

fn fates_of(replaces: [List<Int>], count: Size) -> List<Fate> {
  require every group in replaces {
    every index in group { 0 <= index < count }
  }

  claim result.size == count
  claim every index, fate in result { is_fate(fate, index, replaces) }

  var fates = List.filled(count, Fate.canceled)
  for at, originals in replaces {
    for done, original in originals {
      invariant every index, fate in fates {
        if originals[..done].has(index) {
          fate is not :canceled and is_fate(fate, index, replaces[..at + 1])
        } else {
          is_fate(fate, index, replaces[..at])
        }
      }

      fates[original] = if originals.size == 1 { :kept(at) } else { :combined(at) }
    }
  }

  fates
}

// The claims above are written in terms of these definitions, which are never compiled.

pub spec fn is_protected(position: Int, protected: [Int], log_size: Int) -> Bool {
  position == 0 or position == log_size or protected.has(position)
}

// Whether the log up to each position was made from the original up to that position, by moves that
// the rules declare. meaning.keeps_state shows that the two then give the same state.
pub spec fn Compacted.is_reduction_of(self, original: [Op], rules: any Declares<Op>) -> Bool {
  @positions.get(original.size) == @log.size and every from, to in @positions {
    0 <= to <= from <= original.size
      and to <= @log.size
      and reduces(rules, original[..from], @log[..to])
  }
}

// Whether one series of declared moves makes both the log and the record. So each entry, and each
// canceled group, lists in ascending order the very originals that went into it.
pub spec fn Compacted.records_moves_from(self, original: [Op], rules: any Declares<Op>) -> Bool {
  untouched(original, 0, original.size).becomes(rules, @ledger())
}

// Whether no original has crossed a protected position. An entry is on the same side of each one as
// all the originals that it replaces, and no canceled group has originals on both sides.
pub spec fn Compacted.respects_positions(self) -> Bool {
  every from, to in @positions {
    (every at, group in @replaces {
      every index in group { (index < from) == (at < to) }
    })
      and every group in @canceled {
        every index in group { (index < from) == (group[0] < from) }
      }
  }
}

pub spec fn Compacted.ledger(self) -> Ledger<Op> {
  Ledger { log: @log, replaces: @replaces, canceled: @canceled }
}

// Whether this is the stretches one after another, with a position at the end of each.
spec fn Compacted.is_joined_from(self, stretches: [Stretch<Op>]) -> Bool {
  opaque

  any joining: Joining<Op> { joining.is_of(stretches) and joining.ends_in(self) }
}

// Whether each original is listed exactly once, and its fate says where.
pub spec fn Compacted.accounts_for(self, original: [Op]) -> Bool {
  @lists_each_once(original.size)
    and @matches(original)
    and @fates.size == original.size
    and every index, fate in @fates { is_fate(fate, index, @replaces) }
}

spec fn Compacted.listings(self, index: Int) -> Int {
  times_listed(@replaces, index) + times_listed(@canceled, index)
}

spec fn Compacted.lists_each_once(self, count: Int) -> Bool {
  every index: Int {
    @listings(index) == if 0 <= index < count { 1 } else { 0 }
  }
}

spec fn Compacted.matches(self, original: [Op]) -> Bool {
  @replaces.size == @log.size and every at, op in @log { is_entry_for(op, @replaces[at], original) }
}

spec fn is_fate(fate: Fate, index: Int, replaces: [List<Int>]) -> Bool {
  match fate {
    :kept(at) => 0 <= at < replaces.size and replaces[at] == [index]
    :combined(at) => 0 <= at < replaces.size and replaces[at].size >= 2 and replaces[at].has(index)
    :canceled => every group in replaces { not group.has(index) }
  }
}

// Whether any pair within reach that could still meet and merge has a protected position between.
pub spec fn Compacted.is_fully_merged(self, rules: any Declares<Op>, reach: Int) -> Bool {
  every meeting: Meeting {
    if meeting.later - meeting.earlier <= reach and is_allowed(rules, @log, meeting) {
      any _, position in @positions { meeting.earlier < position <= meeting.later }
    }
  }
}

pub spec fn Compactor.protects(self, position: Int) -> Bool { has_end(@stretches, position) }

// Whether an entry or a canceled group has originals on both sides of the position by now.
pub spec fn Compactor.has_crossed(self, position: Int) -> Bool {
  any part in @stretches { part.contents().crosses(position) }
}

// Whether the two were made from the same arguments.
pub spec fn Compactor.has_same_job(self, other: Compactor<Op>) -> Bool {
  identical(@original, other.original)
    and identical(@given, other.given)
    and identical(@rules, other.rules)
    and @reach == other.reach
    and @stretches.size == other.stretches.size
    and every at, part in @stretches { part.end == other.stretches[at].end }
}

// No compactor can go further and further forever, which is why `compact` ends.
pub spec fn Compactor.is_further_than(self, other: Compactor<Op>) -> Bool {
  @current > other.current
    or (@current == other.current and @work_left().is_less_than(other.work_left()))
}

spec fn Compactor.work_left(self) -> Work {
  if @current < @stretches.size { return @stretches[@current].work_left() }
  Work { entries: 0, rechecks: 0, searches: 0, pairs: 0, trades: 0 }
}

// How many originals the first `count` stretches stand for.
spec fn covered_by<Op: Owned>(stretches: [Stretch<Op>], count: Int) -> Int {
  if 0 < count <= stretches.size { stretches[count - 1].end } else { 0 }
}

// Whether two stretches that meet at the position have taken the place of the one at `at`.
spec fn is_split<Op: Owned>(
  after: [Stretch<Op>],
  before: [Stretch<Op>],
  at: Int,
  position: Int,
) -> Bool {
  0 <= at < before.size
    and after.size == before.size + 1
    and identical(after[..at], before[..at])
    and identical(after[at + 2..], before[at + 1..])
    and after[at].end == position
    and after[at + 1].end == before[at].end
}

spec fn has_end<Op: Owned>(stretches: [Stretch<Op>], position: Int) -> Bool {
  position == 0 or any part in stretches { part.end == position }
}
