import random
import ./rules { Keys }
import ./stretch_contents { Entry }

// Each entry's id is its index at the start.
test "postponed sweeps schedule all that they would have, whichever entries leave" (seed: u64) {
  var rng = random.new(seed), log = KeyedLog<Int, Int>.new(), waiting = Agenda()
  (size, reach) = (100, 1 + rng.below(3))
  for op in 0..size {
    keys: Keys<Int> = if rng.below(30) == 0 { :everything } else { :only([op]) }
    waiting.add_entry(log.insert(log.order.chain.last, Entry { op, originals: [op] }, keys))
  }

  var expected = Set<Id>()
  for _ in 0..4 {
    first = rng.below(size)
    sweep(edit waiting, log, first, reach, :after_merge)
    for id in first..size {
      passed = List.filled_by(id - first, at => first + at)
      if passed.count(other => log.touches_everything(other)) < reach { _ = expected.add(id) }
    }
  }

  for id in waiting.sweeps { expect waiting.is_due(id) }

  var staying = List.filled_by(size, id => id)
  for _ in 0..rng.below(40) {
    at = rng.below(staying.size - 1)
    later = staying.remove(at + 1 + rng.below(min(3, staying.size - at - 1)))
    earlier = staying.remove(at)
    before_merge(edit waiting, log, earlier, later, reach)
    for id in [earlier, later] {
      waiting.remove_entry(id)
      _ = log.remove(id)
    }
  }

  do_postponed_sweeps(edit waiting, log, reach)
  var searched = Set<Id>()
  while not waiting.is_empty() {
    if waiting.pop() is some((task, _)) and task.direction is :backward {
      _ = searched.add(task.id)
    }
  }

  for id in staying { expect searched.has(id) or not expected.has(id) }
}
