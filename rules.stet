// What the user declares about their operations.

// Each function is given two operations in the order that they have in the log, and speaks of
// running them one right after the other. Answering false or none is always safe.
pub data Rules<Op: Owned> {
  // Whether the two together change nothing.
  cancels: fn(Op, Op) -> Bool,
  // One operation that does the same as the two. If one absorbs the other, that's the one.
  combine: fn(Op, Op) -> Op?,
  // Whether the two do the same in the opposite order.
  commutes: fn(Op, Op) -> Bool,
}

pub type Merged<Op: Owned> = nothing | one(Op)

// What two neighbors become, or none if they don't merge. Canceling wins, since it saves more.
internal fn Rules.merge(self, earlier: Op, later: Op) -> Merged<Op>? {
  if @cancels(earlier, later) { return :nothing }
  :one(try @combine(earlier, later))
}
