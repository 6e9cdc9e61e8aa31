// Compacts a journal of a given shape by its keys, at once and then in steps, checks that each
// gives just the right answer, and prints the time of the first. Usage: journal SHAPE COUNT [REACH]
import compaction { Compacted, KeyedCompactor, Keys, Rules, compact_with_keys }
import random
import ./arguments { arguments }

type Op =
  | set(Int)        // A key below 0 is in table B, and the others are in table A.
  | load(Int, Int)  // Copies the second to the first.
  | delete(Int)
  | note
  | sort
  | clear
  | snapshot
  | truncate  // Empties table A.

type Shape =
  | opening_clear  // Then ten operations for each key, at random, of which one in ten is a delete.
  | emptied        // A clear, and then each key is set, and then each is deleted.
  | paused         // The same, but a position is protected half way through the deletes.
  | sorts          // Each is followed by a note, and a clear absorbs them all.
  | loads          // Many read one key, and are freed to merge in a random order.
  | reversed_loads
  | truncate          // It passes all of table B, and absorbs all of table A.
  | blocked_truncate  // The same, but a snapshot keeps it from table A.

fn keys(op: Op) -> Keys<Int> {
  match op {
    :set(key) | :delete(key) => :only([key])
    :load(key, source) => :only([key, source])
    :note => :only([])
    :sort | :clear | :snapshot | :truncate => :everything
  }
}

fn cancels(_earlier: Op, _later: Op) -> Bool { false }

fn combine(earlier: Op, later: Op) -> Op? {
  match (earlier, later) {
    (:set(written) | :delete(written) | :load(written, _), :set(key) | :delete(key))
      if written == key => later
    (:set(_) | :delete(_) | :sort, :clear) => later
    (:clear, :delete(_)) => earlier
    (:set(key), :truncate) if key >= 0 => later
    else => none
  }
}

fn commutes(earlier: Op, later: Op) -> Bool {
  match (earlier, later) {
    (:set(key), :truncate) => key < 0
    (:note, :clear) => true
    else => false
  }
}

// Each protected position is listed with its new place.
data Case { log: List<Op>, answer: List<Survivor>, positions: Map<Int, Int> = Map() }
data Survivor { op: Op, replaces: List<Int> }

fn Case.is_answered_by(self, compacted: Compacted<Op>) -> Bool {
  compacted.log == @answer.map(each => each.op)
    and compacted.replaces == @answer.map(each => each.replaces)
    and @positions.all((from, to) => compacted.positions[from] == to)
}

fn case_of(shape: Shape, count: Size) -> Case {
  var rng = random.new(1)
  match shape {
    :opening_clear => after_clear(List.filled_by(count, _ => {
      key = rng.below(count.ceil_div(10))
      if rng.below(10) == 0 { Op.delete(key) } else { Op.set(key) }
    }))
    :emptied => after_clear(sets(1, count) + deletes(1, count))
    :paused => {
      half = count / 2
      var case = after_clear(sets(1, count) + deletes(1, half))
      position = case.log.size
      case.positions[position] = 1 + count - half
      case.log.append(deletes(1 + half, count - half))
      case.answer.append(kept(case.log, position, case.log.size))
      case
    }
    :sorts => {
      log = List.filled_by(2 * count, at => if at % 2 == 0 { Op.sort } else { Op.note }) + [:clear]
      clear = Survivor { op: :clear, replaces: List.filled_by(count + 1, at => 2 * at) }
      notes = List.filled_by(count, at => Survivor { op: :note, replaces: [2 * at + 1] })
      Case { log, answer: [clear] + notes }
    }
    :loads => {
      var last_sets = List.filled_by(count, at => at + 1)
      rng.shuffle(edit last_sets)
      loads(last_sets)
    }
    :reversed_loads => loads(List.filled_by(count, at => count - at))
    :truncate => {
      log = sets(1, count) + sets(-count, count) + [:truncate]
      absorbed = List.filled_by(count, at => at) + [2 * count]
      answer = [Survivor { op: :truncate, replaces: absorbed }] + kept(log, count, 2 * count)
      Case { log, answer }
    }
    :blocked_truncate => {
      log = sets(1, count) + [:snapshot] + sets(-count, count) + [:truncate]
      Case { log, answer: kept(log, 0, log.size) }
    }
  }
}

fn sets(first: Int, count: Size) -> List<Op> { List.filled_by(count, at => Op.set(first + at)) }

fn deletes(first: Int, count: Size) -> List<Op> {
  List.filled_by(count, at => Op.delete(first + at))
}

// The clear takes all that's done to a key up to its last delete. The sets after that become one,
// which stands where the first of them did.
fn after_clear(writes: List<Op>) -> Case {
  log: List<Op> = [:clear] + writes
  var cleared: List<Int> = [0], standing = Map<Int, List<Int>>()
  for index, op in log {
    if op is :set(key) { standing.get_or_insert(key, []).push(index) }
    if op is :delete(key) {
      cleared.append((standing.swap_remove(key) else []) + [index])
    }
  }

  answer = standing.map((key, replaces) => Survivor { op: :set(key), replaces })
    + [Survivor { op: :clear, replaces: cleared.sorted() }]
  Case { log, answer: answer.sorted_by(each => each.replaces[0]) }
}

fn kept(log: [Op], from: Int, to: Int) -> List<Survivor> {
  List.filled_by(to - from, at => Survivor { op: log[from + at], replaces: [from + at] })
}

fn loads(last_sets: [Int]) -> Case {
  count = last_sets.size
  var log = List<Op>(), answer = List<Survivor>()
  for key in 1..=count {
    answer.push(Survivor { op: :set(key), replaces: [log.size, log.size + 2] })
    answer.push(Survivor { op: :set(count + key), replaces: [log.size + 1] })
    log.append([:load(key, 0), :load(count + key, key), :set(key)])
  }

  for key in last_sets {
    answer[2 * key - 1].replaces.push(log.size)
    log.push(:set(count + key))
  }

  Case { log, answer }
}

fn main() -> u8 {
  (shape, count, reach) = arguments(Shape.from_name) else {
    Log.line("usage: journal SHAPE COUNT [REACH]")
    return 2
  }

  case = case_of(shape, count)
  rules = Rules { cancels, combine, commutes }
  protected = case.positions.keys()
  start = Clock.monotonic()
  compacted = compact_with_keys(case.log, protected, rules, keys, reach)
  elapsed = Clock.monotonic() - start
  Console.print("{shape.name}: {case.log.size} to {compacted.log.size} in {elapsed.ms()} ms")

  var compactor = KeyedCompactor.new(case.log, protected, rules, keys, reach)
  while not compactor.is_done() { compactor.advance(1000) }
  if case.is_answered_by(compacted) and compactor.into_result() == compacted { 0 } else { 1 }
}
