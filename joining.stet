// Joins the stretches into a result, wherever the work on them has stopped.
part of compaction

// A split log that's ready to be joined. A `proved require` on `joined` would say the same, but
// then every importer would have to prove our claims again.
type Pieces<Op: Owned> { split: SplitLog<Op> }
  claim @split.accounts_for_all()

fn Pieces.joined(take self) -> Compacted<Op> {
  spec stretches = (old @split).stretches
  spec original = (old @split).original.log

  claim result.is_joined_from(stretches), result.accounts_for(original)
  claim every position: Int {
    result.positions.has(position) == has_end(stretches, position)
  }

  claim result.crosses_as(stretches)

  SplitLog { log_size, stretches: parts, .. } = take @split
  var compacted = Compacted<Op> {
    log: [],
    positions: Map.of_pairs([(0, 0)]),
    replaces: [],
    canceled: [],
    fates: [],
  }

  spec var joining = Joining<Op> { stages: [compacted] }
  for at, part in take parts {
    invariant compacted.lists_each_once(covered_by(stretches, at)), compacted.matches(original)
    invariant joining.is_of(stretches[..at]), identical(joining.stages[at], compacted)
    invariant every position: Int {
      compacted.positions.has(position) == has_end(stretches[..at], position)
    }

    spec before = compacted
    compacted.append(part)
    proof matches_grow(before, compacted, original, stretches[at])
    spec joining = Joining { stages: joining.stages + [compacted] }
  }

  proof listed_are_in_range(compacted, original.size)

  // allow(slow-guard): it's one pass over the record, and Stretch.is_in_range says why it's plain.
  compacted.fates = fates_of(compacted.replaces, log_size)
  proof by_joining(compacted, stretches, joining)
  proof joining_keeps_crossings(compacted, stretches)
  compacted
}

fn Compacted.append(edit self, take part: Stretch<Op>) {
  claim identical(@ledger(), (old self).ledger().followed_by(part.ledger()))
  claim every index: Int {
    @listings(index) == (old self).listings(index) + part.contents().listings(index)
  }

  claim every position: Int {
    @positions.get(position)
      == if position == part.end { some(@log.size) } else { (old @positions).get(position) }
  }

  end = part.end
  (entries, canceled) = part.into_parts()
  spec all = entries
  for at, entry in take entries {
    invariant identical(@log, old @log + all[..at].map(each => each.op))
    invariant @replaces == old @replaces + all[..at].map(each => ascending(each.originals))
    invariant every index: Int {
      times_listed(@replaces, index)
        == times_listed(old @replaces, index)
          + all[..at].sum(each => each.originals.count_of(index))
    }

    @log.push(entry.op)
    @replaces.push(entry.originals.sorted())
    proof recording.one_order(all[at].originals, @replaces[@replaces.size - 1])
  }

  for at, group in canceled {
    invariant @canceled == old @canceled + canceled[..at].map(each => ascending(each))
    invariant every index: Int {
      times_listed(@canceled, index)
        == times_listed(old @canceled, index) + times_listed(canceled[..at], index)
    }

    @canceled.push(group.sorted())
  }

  @positions[end] = @log.size
}

fn fates_of(replaces: [List<Int>], count: Size) -> List<Fate> {
  require every group in replaces {
    every index in group { 0 <= index < count }
  }

  claim result.size == count
  claim every index, fate in result { is_fate(fate, index, replaces) }

  var fates = List.filled(count, Fate.canceled)
  for at, originals in replaces {
    for done, original in originals {
      invariant every index, fate in fates {
        if originals[..done].has(index) {
          fate is not :canceled and is_fate(fate, index, replaces[..at + 1])
        } else {
          is_fate(fate, index, replaces[..at])
        }
      }

      fates[original] = if originals.size == 1 { :kept(at) } else { :combined(at) }
    }
  }

  fates
}

// The claims above are written in terms of these definitions, which are never compiled.

// Whether this is the stretches one after another, with a position at the end of each.
spec fn Compacted.is_joined_from(self, stretches: [Stretch<Op>]) -> Bool {
  opaque

  any joining: Joining<Op> { joining.is_of(stretches) and joining.ends_in(self) }
}
