// How many steps compaction without keys takes, which unlike its time is the same on any machine.
import compaction { Compactor }
import ./sets { Op, inserts_that_were_read, rules }

test "inserts that were read don't make each later clear slow" {
  log = inserts_that_were_read()
  var compactor = Compactor.new(log, [], rules())
  compactor.advance(log.size * log.size)
  expect compactor.is_done()
  expect compactor.into_result().log == log
}

test "nor do they when merges keep bringing the read closer" {
  inserts = List.filled_by(100, number => Op.insert(number))
  reads: List<Op> = [:read_all]
  clears = List.filled_by(200, at => if at % 2 == 0 { Op.clear } else { Op.unlock })
  log = inserts + List.filled(100, Op.lock) + reads + clears

  var compactor = Compactor.new(log, [], rules())
  compactor.advance(log.size * log.size)
  expect compactor.is_done()
  expect compactor.into_result().log == inserts + reads + List.filled(100, Op.clear)
}
