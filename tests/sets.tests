// Operations on a set of numbers, for the tests of how many steps compaction takes.
import compaction { Rules }

// A clear absorbs an insert, unless someone has read it.
pub type Op = insert(Int) | read(Int) | read_all | clear | lock | unlock

pub fn rules() -> Rules<Op> { Rules { cancels, combine, commutes } }

fn cancels(earlier: Op, later: Op) -> Bool { earlier is :lock and later is :unlock }

fn combine(earlier: Op, later: Op) -> Op? {
  if earlier is :insert(_) and later is :clear { later } else { none }
}

fn commutes(earlier: Op, later: Op) -> Bool {
  match (earlier, later) {
    (:insert(first), :insert(second) | :read(second)) => first != second
    (:insert(_), :lock) | (:read_all | :clear, :unlock) => true
    else => false
  }
}

// No clear here can get to an insert. The test that calls this runs with each kind of read.
pub fn inserts_that_were_read() -> List<Op> {
  inserts = List.filled_by(100, number => Op.insert(number))
  reads = each(List.filled(100, Op.read_all), List.filled_by(100, number => Op.read(number)))
  inserts + reads + List.filled(100, Op.clear)
}
