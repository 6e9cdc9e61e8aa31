// How many steps compaction takes, which unlike its time is the same on any machine.
import compaction { Compactor, Rules }

// These work on a set of numbers. A clear absorbs an insert, unless someone has read it.
type Op = insert(Int) | read(Int) | read_all | clear

fn cancels(_earlier: Op, _later: Op) -> Bool { false }

fn combine(earlier: Op, later: Op) -> Op? {
  if earlier is :insert(_) and later is :clear { later } else { none }
}

fn commutes(earlier: Op, later: Op) -> Bool {
  match (earlier, later) {
    (:insert(first), :insert(second) | :read(second)) => first != second
    else => false
  }
}

test "inserts that were read don't make each later clear slow" {
  inserts = List.filled_by(100, number => Op.insert(number))
  reads = each(List.filled(100, Op.read_all), List.filled_by(100, number => Op.read(number)))
  log = inserts + reads + List.filled(100, Op.clear)

  var compactor = Compactor.new(log, [], Rules { cancels, combine, commutes })
  compactor.advance(log.size * log.size)
  expect compactor.is_done()
  expect compactor.into_result().log == log
}
