// Protecting a position while the work is under way. Each test runs with keys and without.
import compaction { PositionCrossed, PositionOutOfRange }
import ./counters { Op, keys, log_of, trading_rules }
import ./forbidden { forbidden_keys, forbidden_rules }
import ./jobs { Job, finished, so_far, start_each_way }

const counting = "add a 1, add a 2, add a 3, add a 4"

// No short log here takes more steps than this.
const most_steps = 40

fn start(log: List<Op>, protected: [Int] = []) -> Job<Op> {
  start_each_way(log, protected, trading_rules(), keys)
}

test "a position can be protected before the first step" {
  var job = start(log_of(counting))
  job.protect(2)
  result = finished(job)
  expect result.log == log_of("add a 3, add a 7") and result.replaces == [[0, 1], [2, 3]]
  expect result.positions == Map.of_pairs([(0, 0), (2, 1), (4, 2)])
}

test "positions can be protected between steps, in any order" {
  var job = start(List.filled(1000, Op.add("a", 1)))
  job.advance(10)
  job.protect(900)
  job.advance(10)
  job.protect(950)
  job.protect(800)
  result = finished(job)
  expect result.log == log_of("add a 800, add a 100, add a 50, add a 50")
  expect result.positions == Map.of_pairs([(0, 0), (800, 1), (900, 2), (950, 3), (1000, 4)])
}

test "one that nothing crosses can be protected at any time, and finished work stays finished" {
  var job = start(log_of("add a 1, add a 2, snapshot, add a 3, add a 4"))
  steps = each(0..=most_steps)
  job.advance(steps)
  was_done = job.is_done()
  job.protect(3)
  expect job.is_done() == was_done and (was_done or steps < most_steps)

  result = finished(job)
  expect result.log == log_of("add a 3, snapshot, add a 7")
  expect result.replaces == [[0, 1], [2], [3, 4]] and result.positions[3] == 2
}

test "a position counts the originals, however many have moved or canceled" {
  var job = start(log_of("add a 1, add b 1, add a -1, add b 2, add c 1, add c 2"))
  job.advance(each(0..=most_steps))
  job.protect(4)
  result = finished(job)
  expect result.log == log_of("add b 3, add c 3") and result.replaces == [[1, 3], [4, 5]]
  expect result.canceled == [[0, 2]] and result.positions[4] == 1
}

test "asking for the start, the end or a protected position adds nothing" {
  var job = start(log_of("add a 5, add a 1, add a -1, add a 2"), [1])
  for position in [3, 3, 1, 0, 4] { job.protect(position) }
  result = finished(job)
  expect result.log == log_of("add a 5, add a 2") and result.replaces == [[0], [3]]
  expect result.canceled == [[1, 2]]
  expect result.positions == Map.of_pairs([(0, 0), (1, 1), (3, 1), (4, 2)])
}

test "a position outside the log is refused, and the failure names it" {
  var job = start(log_of(counting))
  job.advance(each(0..=most_steps))
  for position in [-1, 5, Int.min_value(), Int.max_value()] {
    expect job.protect(position) fails PositionOutOfRange { position, log_size: 4 }
  }

  result = finished(job)
  expect result.log == log_of("add a 10") and result.replaces == [[0, 1, 2, 3]]
  expect result.positions == Map.of_pairs([(0, 0), (4, 1)])
}

test "an empty log has no position to add" {
  var job = start([])
  job.protect(0)
  expect job.protect(1) fails PositionOutOfRange { position: 1, log_size: 0 }
  expect job.is_done() and job.into_result().positions == Map.of_pairs([(0, 0)])
}

test "a position that a merge has crossed is refused, even if nothing is left of the pair" {
  var job = start(log_of(each("add a 1, add b 1, add a 2", "add a 1, add b 1, add a -1")))
  job.advance(most_steps)
  position = each(1, 2)
  expect job.protect(position) fails PositionCrossed { position }
}

expect "{PositionCrossed { position: 2 }}"
  == "position 2 can't be protected, since operations have already merged across it"

test "a pair that's only being tried is given up" {
  log = log_of("add a 1, add b 1, add c 1, add a 2")
  position = each(1..=3)
  var job = start(log)
  while so_far(job).log == log {
    var paused = copy job
    paused.protect(position)
    expect finished(paused).log == log
    job.advance(1)
  }
}

test "a request that's refused or adds nothing doesn't cost the work a step" {
  log = log_of("add a 1, add a 2, add b 1, add c 1, add a 3, add b 2, add c 2, add b 3")
  var job = start(log, [5])
  while so_far(job).log == log { job.advance(1) }

  var undisturbed = copy job
  while not undisturbed.is_done() {
    for position in [0, 5, 8] { job.protect(position) }
    expect job.protect(1) fails PositionCrossed { position: 1 }
    expect job.protect(9) fails PositionOutOfRange { .. }
    job.advance(1)
    undisturbed.advance(1)
    expect so_far(job) == so_far(undisturbed) and job.is_done() == undisturbed.is_done()
  }
}

test "protecting a position asks no rule, and no keys" {
  var job = start_each_way(log_of(counting), [], forbidden_rules(), forbidden_keys)
  job.protect(2)
  result = job.into_result()
  expect result.log == log_of(counting) and result.positions[2] == 2
  expect result.fates == [:kept(0), :kept(1), :kept(2), :kept(3)]
}

test "readers that pause don't set the work back, whether they're behind it or ahead" {
  // These are all related and none merge, so each is tried with all those before it.
  log = List.filled(200, Op.pay("a", "b"))
  var job = start(log)
  job.advance(log.size * log.size / 4)

  // By now about half of the pairs have been tried. Each reader pauses ten times.
  is_behind = each(false, true)
  for pause in 1..=10 {
    job.protect(if is_behind { pause } else { log.size - pause })
    job.advance(log.size * log.size / 40 + 20)
  }

  expect job.is_done()
  expect job.into_result().log == log
}
