// A small machine with truthful rules, for the other tests to use. It has only three registers, so
// that generated operations often meet.
import compaction { Keys, Rules }

pub type Register = a | b | c
pub type Amount = Int where -3 <= it <= 3

pub type Op =
  | set(Register, Int)
  | add(Register, Int)
  | negate(Register)
  | load(Register, Register)  // Sets the first to the value of the second.

// An Op with a small number, for tests to generate.
pub type SmallOp =
  | set(Register, Amount)
  | add(Register, Amount)
  | negate(Register)
  | load(Register, Register)

pub fn log_of(ops: [SmallOp]) -> List<Op> {
  ops.map(op => match op {
    :set(register, n) => Op.set(register, n)
    :add(register, n) => Op.add(register, n)
    :negate(register) => Op.negate(register)
    :load(register, source) => Op.load(register, source)
  })
}

// The registers start far apart, so that a wrong order seldom gives the right values by chance.
pub fn replay(log: [Op]) -> [Int; 3] {
  var values = [1000, 1_000_000, 1_000_000_000]
  for op in log {
    match op {
      :set(register, n) => values[Int(register)] = n
      :add(register, n) => values[Int(register)] += n
      :negate(register) => values[Int(register)] = -values[Int(register)]
      :load(register, source) => values[Int(register)] = values[Int(source)]
    }
  }

  values
}

pub fn rules() -> Rules<Op> { Rules { cancels, combine, commutes } }

pub fn keys(op: Op) -> Keys<Register> {
  if op is :load(register, source) { :only([register, source]) } else { :only([target(op)]) }
}

fn cancels(earlier: Op, later: Op) -> Bool {
  target(earlier) == target(later) and match (earlier, later) {
    (:add(_, m), :add(_, n)) => m + n == 0
    (:negate(_), :negate(_)) => true
    else => false
  }
}

fn combine(earlier: Op, later: Op) -> Op? {
  register = target(later)
  if target(earlier) != register { return none }
  if not reads(later, register) { return later }
  match (earlier, later) {
    (:set(_, m), :add(_, n)) => :set(register, m + n)
    (:add(_, m), :add(_, n)) => :add(register, m + n)
    (:set(_, m), :negate(_)) => :set(register, -m)
    else => none
  }
}

fn commutes(earlier: Op, later: Op) -> Bool {
  if earlier is :add(_, _) and later is :add(_, _) { return true }
  target(earlier) != target(later)
    and not reads(earlier, target(later))
    and not reads(later, target(earlier))
}

fn target(op: Op) -> Register {
  match op {
    :set(register, _) | :add(register, _) | :negate(register) | :load(register, _) => register
  }
}

fn reads(op: Op, register: Register) -> Bool {
  match op {
    :set(_, _) => false
    :add(source, _) | :negate(source) | :load(_, source) => source == register
  }
}

test "the machine's rules are truthful" (first: SmallOp, second: SmallOp) {
  [earlier, later] = log_of([first, second]) else panic("there are two")
  both = replay([earlier, later])
  if cancels(earlier, later) { expect both == replay([]) }
  if combine(earlier, later) is some(op) { expect both == replay([op]) }
  if commutes(earlier, later) { expect both == replay([later, earlier]) }
}
