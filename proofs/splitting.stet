// The lemmas for splitting the log into stretches.
part of compaction

proof fn ends_rise<Op: Owned>(stretches: [Stretch<Op>]) {
  require every at, part in stretches { covered_by(stretches, at) < part.end }
  claim every later in 0..stretches.size {
    every earlier in 0..later { stretches[earlier].end <= covered_by(stretches, later) }
  }

  if stretches.size > 0 { ends_rise(stretches[..stretches.size - 1]) }
}
