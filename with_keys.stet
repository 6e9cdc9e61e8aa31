// Compaction of operations that say which keys they touch.
part of compaction

// What an operation reads or writes: `:only` those in a list, or `:everything`. Two operations are
// related if they share a key, or if either touches everything.
pub type Keys<K> = declared.Keys<K>

pub type KeyedRules<Op: Owned, K: Key + Copy + Owned> = declared.KeyedRules<Op, K>

// Shortens a log as `compact` does, but only asks the rules about related operations. The others
// can trade places and don't merge, so they have to do the same in either order, in every state.
// Only the entries that are related to one of a pair count toward the reach.
pub fn compact_with_keys<Op: Owned, K: Key + Copy + Owned>(
  take log: List<Op>,
  protected: [Int],
  rules: Rules<Op>,
  take keys: fn(Op) -> Keys<K>,
  reach: Reach = any_distance,
) -> Compacted<Op> fails PositionOutOfRange {
  var compactor = KeyedCompactor.new(log, protected, rules, keys, reach)
  while not compactor.is_done() { compactor.step() }
  compactor.into_result()
}

// Does the work of `compact_with_keys` in as many installments as the caller likes. The key
// function counts as a rule.
pub type KeyedCompactor<Op: Owned, K: Key + Copy + Owned> {
  pub readonly original: ProofOnly<List<Op>>,
  pub readonly rules: KeyedRules<Op, K>,
  pub readonly reach: Reach,
  log_size: Size,
  stretches: List<Stretch<Op>>,
  // The stretches before this one are done.
  current: Size = 0,
  // Only the current stretch is indexed. While it's here, an empty one holds its place in the list.
  open: KeyedStretch<Op, K>? = none,
}
  claim @current <= @stretches.size, @open is none or @current < @stretches.size

// The arguments are those of `compact_with_keys`. This calls none of the rules.
pub fn KeyedCompactor.new(
  take log: List<Op>,
  protected: [Int],
  take rules: Rules<Op>,
  take keys: fn(Op) -> Keys<K>,
  reach: Reach = any_distance,
) -> KeyedCompactor<Op, K> fails PositionOutOfRange {
  original: ProofOnly<List<Op>> = proof_only(log)
  log_size = log.size
  stretches = split(log, stretch_ends(protected, log_size))
  KeyedCompactor { original, rules: KeyedRules { rules, keys }, reach, log_size, stretches }
}

// Whether there's nothing left to merge.
pub fn KeyedCompactor.is_done(self) -> Bool { @current == @stretches.size }

// Takes that many steps, or fewer if it's done sooner. A step calls each rule at most once.
pub fn KeyedCompactor.advance(edit self, steps: Size) {
  for _ in 0..steps {
    if @is_done() { return }
    @step()
  }
}

// Returns the log as it stands, and calls none of the rules. If the compactor isn't done, the
// result is just as correct, but may be longer.
pub fn KeyedCompactor.into_result(take self) -> Compacted<Op> {
  var stretches = take @stretches
  if take @open is some(part) { stretches[@current] = part.into_stretch() }
  Pieces { original: @original, log_size: @log_size, stretches }.joined()
}

fn KeyedCompactor.step(edit self) {
  require not @is_done()

  if edit @open is some(part) and not part.is_done() {
    part.step(@rules, @reach)
  } else if @open.take() is some(part) {
    @stretches[@current] = part.into_stretch()
    @current += 1
  } else {
    placeholder = Stretch<Op>.new([], @stretches[@current].end)
    @open = KeyedStretch<Op, K>.new(replace(edit @stretches[@current], placeholder))
  }
}
