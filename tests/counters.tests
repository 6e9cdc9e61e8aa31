// Operations on counters, for the tests of keys to use. `rules` never lets them trade places.
import compaction { Keys, Rules }

pub type Op =
  | set(Text, Int)
  | add(Text, Int)
  | copy_to(Text, Text)  // Writes the first's value to the second.
  | pay(Text, Text)      // Moves one unit from the first to the second.
  | note
  | snapshot
  | clear

// Reads a log such as "add a 1, note".
pub fn log_of(text: Str) -> List<Op> { text.split(',').map(item => op_of(item)) }

fn op_of(text: Str) -> Op {
  match text.words().list() {
    ["set", counter, n] => :set(counter, n.to_int() else panic("not a number"))
    ["add", counter, n] => :add(counter, n.to_int() else panic("not a number"))
    ["copy", from, to] => :copy_to(from, to)
    ["pay", from, to] => :pay(from, to)
    ["note"] => :note
    ["snapshot"] => :snapshot
    ["clear"] => :clear
    else => panic("not an operation")
  }
}

pub fn keys(op: Op) -> Keys<Text> {
  match op {
    :set(counter, _) | :add(counter, _) => :only([counter])
    :copy_to(from, to) | :pay(from, to) => :only([from, to])
    :note => :only([])
    :snapshot | :clear => :everything
  }
}

pub fn rules() -> Rules<Op> { Rules { cancels, combine, commutes } }

// The same rules, but adds to different counters can trade places.
pub fn trading_rules() -> Rules<Op> { Rules { cancels, combine, commutes: are_separate_adds } }

// The first rules again, but they panic if they're asked about an unrelated pair.
pub fn strict_rules() -> Rules<Op> {
  Rules { cancels: strict_cancels, combine: strict_combine, commutes: strict_commutes }
}

fn cancels(earlier: Op, later: Op) -> Bool {
  earlier is :add(a, m) and later is :add(b, n) and a == b and m + n == 0
}

fn combine(earlier: Op, later: Op) -> Op? {
  match (earlier, later) {
    (:add(a, m), :add(b, n)) if a == b => :add(a, m + n)
    (:pay(a, b), :pay(c, d)) if b == c => :pay(a, d)
    (_, :set(_, _) | :copy_to(_, _)) if written(earlier) == written(later) => later
    (_, :clear) if written(earlier) is not none => later
    else => none
  }
}

fn commutes(_earlier: Op, _later: Op) -> Bool { false }

fn are_separate_adds(earlier: Op, later: Op) -> Bool {
  earlier is :add(a, _) and later is :add(b, _) and a != b
}

fn written(op: Op) -> Text? {
  if op is :set(counter, _) | :add(counter, _) | :copy_to(_, counter) { counter } else { none }
}

fn insist_on_related(earlier: Op, later: Op) {
  (:only(first), :only(second)) = (keys(earlier), keys(later)) else return
  if not first.any(key => second.has(key)) { panic("a rule was asked about an unrelated pair") }
}

fn strict_cancels(earlier: Op, later: Op) -> Bool {
  insist_on_related(earlier, later)
  cancels(earlier, later)
}

fn strict_combine(earlier: Op, later: Op) -> Op? {
  insist_on_related(earlier, later)
  combine(earlier, later)
}

fn strict_commutes(earlier: Op, later: Op) -> Bool {
  insist_on_related(earlier, later)
  commutes(earlier, later)
}
