import compaction { compact }
import ./registers { Op, SmallOp, log_of, replay, rules }

fn shortened(take log: List<Op>) -> List<Op> { compact(log, [], rules()).log }

test "a log with nothing to merge is left alone" {
  expect shortened([]) == []
  expect shortened([:add(:a, 1)]) == [:add(:a, 1)]
  expect shortened([:add(:b, 1), :add(:a, 1)]) == [:add(:b, 1), :add(:a, 1)]
}

test "neighbors combine, in their order" {
  expect shortened([:set(:a, 1), :add(:a, 2), :negate(:a)]) == [:set(:a, -3)]
}

test "a pair that could cancel or combine cancels" {
  expect shortened([:add(:a, 2), :add(:a, -2)]) == []
}

test "nested pairs cancel from the inside" {
  expect shortened([:negate(:a), :add(:a, 1), :add(:a, -1), :negate(:a)]) == []
}

test "one operation absorbs a run of earlier ones" {
  expect shortened([:add(:a, 1), :negate(:a), :add(:a, 1), :set(:a, 7)]) == [:set(:a, 7)]
}

test "the shorter log gives the same state" (ops: List<SmallOp>) {
  log = log_of(ops)
  shorter = shortened(log)
  expect shorter.size <= log.size
  expect replay(shorter) == replay(log)
}

test "an operation moves back past others to meet its partner" {
  expect shortened([:add(:a, 1), :set(:b, 2), :negate(:c), :add(:a, 4)])
    == [:add(:a, 5), :set(:b, 2), :negate(:c)]
}

test "an operation that reads the register keeps a pair apart" {
  log: List<Op> = [:set(:a, 1), :load(:b, :a), :set(:a, 2)]
  expect shortened(log) == log
}

test "a combined operation goes on to absorb others, past bystanders" {
  log: List<Op> = [:negate(:a), :set(:b, 1), :add(:a, 1), :set(:c, 1), :set(:a, 9)]
  expect shortened(log) == [:set(:a, 9), :set(:b, 1), :set(:c, 1)]
}

test "the earlier operation comes forward when the later one is blocked" {
  log: List<Op> = [:set(:a, 1), :set(:b, 2), :load(:a, :b)]
  expect shortened(log) == [:set(:b, 2), :load(:a, :b)]
}

test "a pair meets halfway when neither can go the whole way" {
  log: List<Op> = [:load(:a, :c), :set(:b, 2), :set(:c, 3), :load(:a, :b)]
  expect shortened(log) == [:set(:b, 2), :load(:a, :b), :set(:c, 3)]
}

test "a pair that was blocked merges once the blocker is absorbed" {
  log: List<Op> = [:set(:a, 1), :load(:b, :a), :set(:a, 2), :set(:b, 3)]
  expect shortened(log) == [:set(:a, 2), :set(:b, 3)]
}

test "a pair merges only if it's within reach" {
  log: List<Op> = [:negate(:a), :set(:b, 1), :set(:c, 1), :negate(:a)]
  expect compact(log, [], rules(), reach: 2).log == log
  expect compact(log, [], rules(), reach: 3).log == [:set(:b, 1), :set(:c, 1)]
}

unique type Ticket { number: Int }

fn is_same_ticket(earlier: Ticket, later: Ticket) -> Bool { earlier.number == later.number }
fn never_combine(_earlier: Ticket, _later: Ticket) -> Ticket? { none }
fn always_commute(_earlier: Ticket, _later: Ticket) -> Bool { true }

test "operations needn't be copyable" {
  log = [1, 2, 1].map(number => Ticket { number })
  ticket_rules = compaction.Rules {
    cancels: is_same_ticket,
    combine: never_combine,
    commutes: always_commute,
  }

  expect compact(log, [], ticket_rules).log.map(ticket => ticket.number) == [2]
}
