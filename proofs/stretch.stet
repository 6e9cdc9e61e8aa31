// The lemma that splitting a stretch loses nothing that its searches have found out.
part of stretch

pub proof fn split_keeps_progress<Op: Owned>(
  whole: Stretch<Op>,
  left: Stretch<Op>,
  right: Stretch<Op>,
  rules: Rules<Op>,
  reach: Int,
) {
  require whole.shares_progress_with(left, right)
  require whole.is_sound(rules), whole.is_thorough(rules, reach)
  claim left.is_sound(rules), right.is_sound(rules)
  claim left.is_thorough(rules, reach), right.is_thorough(rules, reach)
  claim if whole.is_done() { left.is_done() and right.is_done() }

  // A pair that could meet in either part could have met in the whole.
  prove every meeting: Meeting {
    if is_allowed(rules, left.ops(), meeting) { is_allowed(rules, whole.ops(), meeting) }
  }

  prove every meeting: Meeting {
    if is_allowed(rules, right.ops(), meeting) {
      is_allowed(rules, whole.ops(), meeting.moved_by(left.ops().size))
    }
  }
}
