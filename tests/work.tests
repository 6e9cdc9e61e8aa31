// How many steps compaction takes, which unlike its time is the same on any machine.
import compaction { Compactor, KeyedCompactor, Keys, Rules }

// These work on a set of numbers. A clear absorbs an insert, unless someone has read it.
type Op = insert(Int) | read(Int) | read_all | clear | lock | unlock

fn cancels(earlier: Op, later: Op) -> Bool { earlier is :lock and later is :unlock }

fn combine(earlier: Op, later: Op) -> Op? {
  if earlier is :insert(_) and later is :clear { later } else { none }
}

fn commutes(earlier: Op, later: Op) -> Bool {
  match (earlier, later) {
    (:insert(first), :insert(second) | :read(second)) => first != second
    (:insert(_), :lock) | (:read_all | :clear, :unlock) => true
    else => false
  }
}

test "inserts that were read don't make each later clear slow" {
  inserts = List.filled_by(100, number => Op.insert(number))
  reads = each(List.filled(100, Op.read_all), List.filled_by(100, number => Op.read(number)))
  log = inserts + reads + List.filled(100, Op.clear)

  var compactor = Compactor.new(log, [], Rules { cancels, combine, commutes })
  compactor.advance(log.size * log.size)
  expect compactor.is_done()
  expect compactor.into_result().log == log
}

test "nor do they when merges keep bringing the read closer" {
  inserts = List.filled_by(100, number => Op.insert(number))
  reads: List<Op> = [:read_all]
  clears = List.filled_by(200, at => if at % 2 == 0 { Op.clear } else { Op.unlock })
  log = inserts + List.filled(100, Op.lock) + reads + clears

  var compactor = Compactor.new(log, [], Rules { cancels, combine, commutes })
  compactor.advance(log.size * log.size)
  expect compactor.is_done()
  expect compactor.into_result().log == inserts + reads + List.filled(100, Op.clear)
}

fn keys(_op: Op) -> Keys<Int> { :only([0]) }

test "nor do they when all of them have the same key" {
  inserts = List.filled_by(100, number => Op.insert(number))
  reads = each(List.filled(100, Op.read_all), List.filled_by(100, number => Op.read(number)))
  log = inserts + reads + List.filled(100, Op.clear)

  var compactor = KeyedCompactor.new(log, [], Rules { cancels, combine, commutes }, keys)
  compactor.advance(log.size * log.size)
  expect compactor.is_done()
  expect compactor.into_result().log == log
}
