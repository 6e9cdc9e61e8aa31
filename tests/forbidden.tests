// Rules and keys that panic, for the tests of when they're asked.
import compaction { Keys, Rules }

pub fn forbidden_rules<Op: Owned>() -> Rules<Op> {
  Rules { cancels: forbidden_test, combine: forbidden_combine, commutes: forbidden_test }
}

pub fn forbidden_keys<Op>(_op: Op) -> Keys<Text> { panic("the keys were asked for") }

fn forbidden_test<Op>(_earlier: Op, _later: Op) -> Bool { panic("a rule was asked") }
fn forbidden_combine<Op: Owned>(_earlier: Op, _later: Op) -> Op? { panic("a rule was asked") }
