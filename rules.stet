// What the user declares about their operations, and how far to look for a pair.

// Each function is given two operations in the order that they have in the log, and speaks of
// running them one right after the other. Answering false or none is always safe.
pub data Rules<Op: Owned> {
  // Whether the two together change nothing.
  cancels: fn(Op, Op) -> Bool,
  // One operation that does the same as the two. If one absorbs the other, that's the one.
  combine: fn(Op, Op) -> Op?,
  // Whether the two do the same in the opposite order.
  commutes: fn(Op, Op) -> Bool,
}

// How many places apart two operations may be, and still be tried as a pair. Neighbors are 1 apart.
pub type Reach = Int where it >= 1

pub type Merged<Op: Owned> = nothing | one(Op)

// What two neighbors become, or none if they don't merge. Canceling wins, since it saves more.
internal fn Rules.merge(self, earlier: Op, later: Op) -> Merged<Op>? {
  if @ask_cancels(earlier, later) { return :nothing }
  :one(try @ask_combine(earlier, later))
}

// The rules are only ever called through these, since a claim can't ask whether a stored function
// returns, or count its calls. proofs/counting.stet counts the calls that really reach them.

internal fn Rules.ask_cancels(self, earlier: Op, later: Op) -> Bool { @cancels(earlier, later) }

internal fn Rules.ask_combine(self, earlier: Op, later: Op) -> Op? { @combine(earlier, later) }

internal fn Rules.ask_commutes(self, earlier: Op, later: Op) -> Bool { @commutes(earlier, later) }

// What an operation reads or writes. The order and repeats of a list mean nothing.
pub type Keys<K> = only(List<K>) | everything

// The three rules decide for related operations. The others can trade places, and don't merge.
pub data KeyedRules<Op: Owned, K: Key + Copy + Owned> { rules: Rules<Op>, keys: fn(Op) -> Keys<K> }

internal fn KeyedRules.ask_keys(self, op: Op) -> Keys<K> { @keys(op) }
