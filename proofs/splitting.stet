// The lemmas for splitting the log into stretches.
part of compaction

proof fn starts_with_no_moves<Op: Owned>(split: SplitLog<Op>, rules: any Declares<Op>) {
  require split.is_untouched()
  claim every at, part in split.stretches {
    part.is_made_from(split.original.log, covered_by(split.stretches, at), rules)
  } by {
    recording.by_nothing(rules, part.ledger())
  }
}

// Only the stretch that a position is inside can have crossed it. `held` has each one's contents.
proof fn only_one_can_cross<Op: Owned>(
  split: SplitLog<Op>,
  held: [Contents<Op>],
  rules: any Declares<Op>,
  position: Int,
) {
  (stretches, original) = (split.stretches, split.original.log)

  require held.size == stretches.size
  require every at, part in stretches {
    0 <= covered_by(stretches, at) < part.end <= original.size
      and untouched(original, covered_by(stretches, at), part.end).becomes(rules, held[at].ledger())
  }

  claim every later in 0..stretches.size {
    every earlier in 0..later { stretches[earlier].end <= covered_by(stretches, later) }
  }

  claim every at, part in stretches {
    if held[at].crosses(position) { covered_by(stretches, at) < position < part.end }
  } by {
    stretch_contents.crosses_only_inside(
      held[at],
      original,
      covered_by(stretches, at),
      part.end,
      rules,
      position,
    )
  }

  // The first claim follows by induction, since each stretch ends after the one before it.
  ends_rise(stretches)
}

proof fn ends_rise<Op: Owned>(stretches: [Stretch<Op>]) {
  require every at, part in stretches { covered_by(stretches, at) < part.end }
  claim every later in 0..stretches.size {
    every earlier in 0..later { stretches[earlier].end <= covered_by(stretches, later) }
  }

  if stretches.size > 0 { ends_rise(stretches[..stretches.size - 1]) }
}
