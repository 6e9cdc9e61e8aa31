// Splits the log into stretches at its protected positions, at the start or during the work.
part of compaction

// The original log, as the proofs use it. A compactor's public `original` can't stand in for this.
// In a bare ProofOnly, an operation that's a text or a list could be longer than any real one, so
// no claim could show it to a rule. In a record it can't be.
data Original<Op: Owned> { log: List<Op> }

// What both kinds of compactor work through. Each stretch is compacted by itself, which is why
// nothing can cross a protected position.
type SplitLog<Op: Owned> {
  original: ProofOnly<Original<Op>>,
  log_size: Size,
  stretches: List<Stretch<Op>>,
  // The stretches before this one are done.
  current: Size = 0,
}
  claim @current <= @stretches.size
  claim covered_by(@stretches, @stretches.size) == @log_size, @log_size == @original.log.size
  claim every at, part in @stretches { covered_by(@stretches, at) < part.end }

fn SplitLog.new(take log: List<Op>, protected: [Int]) -> SplitLog<Op> fails PositionOutOfRange {
  claim fails == any position in protected { position < 0 or position > log.size }
  claim if succeeds {
    identical(result.original.log, log) and result.is_untouched()
  }

  claim if succeeds {
    every position: Int {
      has_end(result.stretches, position) == is_protected(position, protected, log.size)
    }
  }

  original: ProofOnly<Original<Op>> = proof_only(Original { log })
  log_size = log.size
  SplitLog { original, log_size, stretches: stretches_of(log, stretch_ends(protected, log_size)) }
}

fn SplitLog.is_done(self) -> Bool { @current == @stretches.size }

// The index of the stretch that a position is inside, or none if it's protected already.
fn SplitLog.stretch_around(self, position: Int) -> Size? fails PositionOutOfRange {
  claim fails == (position < 0 or position > @log_size)
  claim if succeeds { (result is none) == has_end(@stretches, position) }
  claim if succeeds and result is some(at) {
    at < @stretches.size and covered_by(@stretches, at) < position < @stretches[at].end
  }

  if not (0 <= position <= @log_size) { fail PositionOutOfRange { position, log_size: @log_size } }
  if position == 0 or @stretches.any(part => part.end == position) { return none }
  @stretches.find_where(part => part.end > position)
}

// Makes two stretches of the one that the position is inside.
fn SplitLog.divide(edit self, at: Size, position: Size) fails PositionCrossed {
  spec whole = (old @stretches)[at]

  require at < @stretches.size, @stretches[at].is_in_range()
  require position < @stretches[at].end, at == 0 or @stretches[at - 1].end < position, position > 0
  claim fails == whole.contents().crosses(position)
  claim if fails { identical(self, old self) }
  claim identical(@original, old @original)
  claim if succeeds {
    is_split(@stretches, old @stretches, at, position)
      and @current == old @current + (if at < old @current { 1 } else { 0 })
      and whole.shares_progress_with(@stretches[at], @stretches[at + 1])
      and whole.contents()
        .is_split_into(@stretches[at].contents(), @stretches[at + 1].contents(), position)
  }

  if @stretches[at].has_crossed(position) { fail PositionCrossed { position } }
  rest = @stretches[at].split_off(position)
  @stretches.insert(at + 1, rest)
  if at < @current { @current += 1 }
}

// For each position from 0 to log_size, whether a stretch has to end there.
fn stretch_ends(protected: [Int], log_size: Size) -> List<Bool> fails PositionOutOfRange {
  claim fails == any position in protected { position < 0 or position > log_size }
  claim if succeeds { result.size == log_size + 1 }
  claim if succeeds {
    every position in 1..=log_size {
      result[position] == is_protected(position, protected, log_size)
    }
  }

  var is_end = List.filled(log_size + 1, false)
  is_end[log_size] = true
  for position in protected {
    if not (0 <= position <= log_size) { fail PositionOutOfRange { position, log_size } }
    is_end[position] = true
  }

  is_end
}

fn stretches_of<Op: Owned>(take log: List<Op>, is_end: [Bool]) -> List<Stretch<Op>> {
  require is_end.size == log.size + 1, is_end[log.size]
  claim covered_by(result, result.size) == log.size
  claim every at, part in result { part.is_untouched(log, covered_by(result, at)) }
  claim every position in 1..=log.size { has_end(result, position) == is_end[position] }

  var stretches = List<Stretch<Op>>(), entries = List<Entry<Op>>()
  for index, op in take log {
    invariant covered_by(stretches, stretches.size) == index - entries.size
    invariant every at, entry in entries { entry.originals == [index - entries.size + at] }
    invariant every other: Int {
      entries.sum(entry => entry.originals.count_of(other))
        == if index - entries.size <= other < index { 1 } else { 0 }
    }

    invariant every at, entry in entries {
      identical(entry.op, (old log)[index - entries.size + at])
    }

    invariant every at, part in stretches {
      part.is_untouched(old log, covered_by(stretches, at)) and part.end <= index
    }

    entries.push(Entry { op, originals: [index] })
    if is_end[index + 1] {
      stretches.push(Stretch.new(replace(edit entries, []), index + 1))
    }
  }

  stretches
}

// The claims above are written in terms of these definitions, which are never compiled.

spec fn SplitLog.is_untouched(self) -> Bool {
  @current == 0 and every at, part in @stretches {
    part.is_untouched(@original.log, covered_by(@stretches, at))
  }
}

// Whether each stretch lists each of its own originals exactly once.
spec fn SplitLog.accounts_for_all(self) -> Bool {
  every at, part in @stretches { part.accounts_for(@original.log, covered_by(@stretches, at)) }
}

// Whether the two are the same log, split at the same positions.
spec fn SplitLog.is_split_as(self, other: SplitLog<Op>) -> Bool {
  identical(@original, other.original)
    and @stretches.size == other.stretches.size
    and every at, part in @stretches { part.end == other.stretches[at].end }
}

// How many originals the first `count` stretches stand for.
spec fn covered_by<Op: Owned>(stretches: [Stretch<Op>], count: Int) -> Int {
  if 0 < count <= stretches.size { stretches[count - 1].end } else { 0 }
}

// Whether two stretches that meet at the position have taken the place of the one at `at`.
spec fn is_split<Op: Owned>(
  after: [Stretch<Op>],
  before: [Stretch<Op>],
  at: Int,
  position: Int,
) -> Bool {
  0 <= at < before.size
    and after.size == before.size + 1
    and identical(after[..at], before[..at])
    and identical(after[at + 2..], before[at + 1..])
    and after[at].end == position
    and after[at + 1].end == before[at].end
}

spec fn has_end<Op: Owned>(stretches: [Stretch<Op>], position: Int) -> Bool {
  position == 0 or any part in stretches { part.end == position }
}
