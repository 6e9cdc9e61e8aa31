// Compacts the operations between two protected positions by their keys, a small step at a time.
//
// Each operation in turn enters the log, and searches the related ones before it for a partner.
// A combined operation searches on both sides, and so may free more merges by its new keys.
import ./agenda { Agenda, Reason, Task }
import ./approach { Approach }
import ./chain { Id }
import ./distance
import ./keyed_log { KeyedLog }
import ./meaning {
  Meeting, are_related, ascending, has_any_before, is_allowed, remainder, can_cancel,
}
import ./proofs/recording
import ./rules { KeyedRules, Merged, Reach, Rules }
import ./stretch { Stretch }
import ./stretch_contents {
  Contents, Entry, joined, merge_keeps_accounts, spans, split_off_ahead, split_off_groups,
}

part proofs/keyed_stretch

// The entries are those in the log and then those ahead, whose keys haven't been asked for yet.
pub type KeyedStretch<Op: Owned, K: Key + Copy + Owned> {
  // The position in the original log where this stretch ends.
  pub readonly end: Size,
  log: KeyedLog<Op, K>,
  ahead: Deque<Entry<Op>>,
  canceled: List<List<Int>>,
  agenda: Agenda = Agenda(),
  search: Search? = none,
  // The search waits while a pair that it found is brought together.
  approach: Approach? = none,
}

// The entries as far as `reached` have been tried. `trades` counts the steps of the latest
// approach.
data Search { task: Task, reason: Reason, reached: Id, tried: Int = 0, trades: Int = 0 }

pub fn KeyedStretch.new(take part: Stretch<Op>) -> KeyedStretch<Op, K> {
  claim identical(result.contents(), part.contents()), result.end == part.end, result.is_unstarted()

  end = part.end
  (entries, canceled) = part.into_parts()
  KeyedStretch { end, log: KeyedLog.new(), ahead: Deque.of(entries), canceled }
}

pub fn KeyedStretch.is_done(self) -> Bool {
  @approach is none and @search is none and @agenda.is_empty() and @ahead.is_empty()
}

// Calls each rule at most once, including the key function.
pub fn KeyedStretch.step(edit self, rules: KeyedRules<Op, K>, reach: Reach) {
  claim @end == old @end
  claim if (old self).is_sound(rules) and not (old self).is_done() {
    @follows_from(old self, rules)
  }

  claim before Rules<Op>.ask_cancels(_, one, other) {
    if (old self).is_sound(rules) { are_related(rules, one, other) }
  }

  claim before Rules<Op>.ask_combine(_, one, other) {
    if (old self).is_sound(rules) { are_related(rules, one, other) }
  }

  claim before Rules<Op>.ask_commutes(_, one, other) {
    if (old self).is_sound(rules) { are_related(rules, one, other) }
  }

  proof recording.by_nothing(rules, @contents().ledger())
  if @approach is some(approach) {
    @bring_closer(approach, rules, reach)
  } else if @search is some(search) {
    @try_next(search, rules, reach)
  } else if @agenda.has_urgent() or (@ahead.is_empty() and @agenda.has_task()) {
    if @agenda.pop() is some((task, reason)) { @search = Search { task, reason, reached: task.id } }
  } else if @ahead.pop_front() is some(entry) {
    id = @enter(@log.order.chain.last, entry, rules)
    @search = Search { task: Task { id, direction: :backward }, reason: :new_entry, reached: id }
    prove identical(@contents(), (old self).contents())
  } else {
    distance.do_postponed_sweeps(edit @agenda, @log, reach)
  }
}

// Returns the entries and the canceled groups as they stand.
pub fn KeyedStretch.into_stretch(take self) -> Stretch<Op> {
  claim identical(result.contents(), @contents()), result.end == @end, result.is_unstarted()

  var entries = (take @log).into_entries()
  entries.append((take @ahead).into_list())
  Stretch.new(entries, @end, take @canceled)
}

// Whether a merge has pooled originals from both sides of the position.
pub fn KeyedStretch.has_crossed(self, position: Int) -> Bool {
  claim result == @contents().crosses(position)

  @log.has_crossed(position)
    or @ahead.any(entry => spans(entry.originals, position))
    or @canceled.any(group => spans(group, position))
}

// Whether the searches have gone on beyond the position, and none is still owed before it.
pub fn KeyedStretch.has_left_behind(self, position: Int) -> Bool {
  claim if result { @has_entered_beyond(position) }

  var next = @log.order.chain.first
  for _ in 0..@log.order.chain.id_limit() {
    id = next else return false
    if not @log.is_before(id, position) { return true }
    if @agenda.is_due(id) or @search?.task.id == id { return false }
    next = @log.order.chain.neighbor(id, :forward)
  }

  false
}

// Starts this stretch at a position that it has left behind, and returns the finished part.
pub fn KeyedStretch.split_off_finished(edit self, position: Size) -> Stretch<Op> {
  claim result.end == position, @end == old @end, result.is_unstarted(), @is_as_sound_as(old self)
  claim if (old self).has_entered_beyond(position) {
    (old self).contents().is_split_into(result.contents(), @contents(), position)
  }

  var entries = List<Entry<Op>>()
  while @log.order.chain.first is some(id) and @log.is_before(id, position) {
    spec indexed = @log.entries.size

    invariant @end == old @end,
      @canceled == old @canceled,
      identical(@ahead, old @ahead),
      @is_as_sound_as(old self)
    invariant identical(entries + @log.entries, (old @log).entries)
    invariant every entry in entries { has_any_before(entry.originals, position) }
    decreases indexed

    entries.push(@withdraw(id))
  }

  var canceled = @canceled.take()
  @canceled = split_off_groups(edit canceled, position)
  Stretch.new(entries, position, canceled)
}

// Ends this stretch at a position that no merge has crossed, and returns the rest. Any of those
// that had entered the log will have to search again.
pub fn KeyedStretch.split_off(edit self, position: Size) -> Stretch<Op> {
  claim @end == position, result.end == old @end, result.is_unstarted(), @is_as_sound_as(old self)
  claim (old self).contents().is_split_into(@contents(), result.contents(), position)

  while @log.order.chain.last is some(id) and not @log.is_before(id, position) {
    spec indexed = @log.entries.size

    invariant @end == old @end,
      identical(@contents(), (old self).contents()),
      @is_as_sound_as(old self)
    decreases indexed

    entry = @withdraw(id)
    @ahead.push_front(entry)
  }

  end = replace(edit @end, position)
  entries = split_off_ahead(edit @ahead, position)
  Stretch.new(entries, end, split_off_groups(edit @canceled, position))
}

// Takes the first or the last entry out of the log. A search that has got that far is over.
fn KeyedStretch.withdraw(edit self, id: Id) -> Entry<Op> {
  spec at = (old @log).order.chain.rank(id)

  claim @end == old @end, @canceled == old @canceled, identical(@ahead, old @ahead)
  claim 0 <= at < (old @log).entries.size, identical(result, (old @log).entries[at])
  claim identical(@log.entries, (old @log).entries[..at] + (old @log).entries[at + 1..])
  claim if at == 0 or at == @log.entries.size { @is_as_sound_as(old self) }

  if @search is some(search) and (search.task.id == id or search.reached == id) { @search = none }
  if @approach is some(pair) and (pair.earlier == id or pair.later == id) { @approach = none }
  @agenda.remove_entry(id)
  @log.remove(id)
}

fn KeyedStretch.enter(
  edit self,
  previous: Id?,
  take entry: Entry<Op>,
  rules: KeyedRules<Op, K>,
) -> Id {
  spec at = (old @log).order.chain.rank_after(previous)

  claim identical(self, KeyedStretch { ..old self, log: @log, agenda: @agenda })
  claim identical(@log.entries, (old @log).entries[..at] + [entry] + (old @log).entries[at..])
  claim @log.order.chain.adds(result, at, (old @log).order.chain)
  claim if (old @log).is_keyed_by(rules) { @log.is_keyed_by(rules) }

  keys = rules.ask_keys(entry.op)
  id = @log.insert(previous, entry, keys)
  @agenda.add_entry(id)
  id
}

// The search goes on past a blocker, since an entry beyond that may be able to come to this one.
fn KeyedStretch.try_next(edit self, search: Search, rules: KeyedRules<Op, K>, reach: Reach) {
  require @search == search, @approach is none
  claim identical(self, KeyedStretch {
    ..old self,
    agenda: @agenda,
    search: @search,
    approach: @approach,
  })

  claim if (old self).is_sound(rules) {
    @is_sound(rules) and @work_left().is_less_than((old self).work_left())
  }

  claim before Rules<Op>.ask_cancels(_, one, other) {
    if (old self).is_sound(rules) { are_related(rules, one, other) }
  }

  claim before Rules<Op>.ask_combine(_, one, other) {
    if (old self).is_sound(rules) { are_related(rules, one, other) }
  }

  @search = none
  other = @next_to_try(search, reach) else return
  @search = Search { ..search, reached: other, tried: search.tried + 1, trades: 0 }

  Task { id, direction } = search.task
  (earlier, later) = if direction is :backward { (other, id) } else { (id, other) }
  if rules.rules.merge(@log.op(earlier), @log.op(later)) is none { return }
  @start_approach(earlier, later, reach)
}

// The next related entry, or none if the search is over, is out of reach or has been postponed.
fn KeyedStretch.next_to_try(edit self, search: Search, reach: Reach) -> Id? {
  Search { task, reason, reached, tried, .. } = search
  @agenda.earn_for_step(reason)
  other = try @log.next_related(task.id, reached, task.direction)
  if tried >= reach {
    @agenda.cut_short(task)
    return none
  }

  if not @agenda.pays_to_search(tried, reason) {
    @agenda.postpone(task)
    return none
  }

  other
}

// Begins to bring a pair together, unless it's known to be blocked or is out of reach.
fn KeyedStretch.start_approach(edit self, earlier: Id, later: Id, reach: Reach) {
  (forward, backward) =
    (Task { id: earlier, direction: :forward }, Task { id: later, direction: :backward })
  known = @agenda.blocker(backward)
  if known is some(blocker) and @agenda.cannot_pass(earlier, blocker, @log.order) { return }
  if not distance.is_within(@log, earlier, later, reach) {
    @agenda.cut_short(forward)
    @agenda.cut_short(backward)
  } else if known is some(blocker) and @agenda.blocker(forward) is none {
    @approach = Approach.trial(earlier, later, blocker)
  } else {
    @approach = Approach(earlier, later)
  }
}

fn KeyedStretch.bring_closer(
  edit self,
  approach: Approach,
  rules: KeyedRules<Op, K>,
  reach: Reach,
) {
  require @approach == approach
  claim @end == old @end
  claim if (old self).is_sound(rules) { @follows_from(old self, rules) }
  claim before Rules<Op>.ask_cancels(_, one, other) {
    if (old self).is_sound(rules) { are_related(rules, one, other) }
  }

  claim before Rules<Op>.ask_combine(_, one, other) {
    if (old self).is_sound(rules) { are_related(rules, one, other) }
  }

  claim before Rules<Op>.ask_commutes(_, one, other) {
    if (old self).is_sound(rules) { are_related(rules, one, other) }
  }

  proof recording.by_nothing(rules, @contents().ledger())
  Approach { earlier, later, .. } = approach
  @approach = none
  match approach.step(@log, rules) {
    :under_way(closer)
      if closer.blocker() is some(second) and @agenda.cannot_pass(earlier, second, @log.order) =>
        @agenda.block(Task { id: later, direction: :backward }, second)
    :under_way(closer) => if @pays_for_trade() { @approach = closer }
    :blocked(first, second) => {
      @agenda.block(Task { id: earlier, direction: :forward }, first)
      @agenda.block(Task { id: later, direction: :backward }, second)
    }
    :meets_after(point) => {
      // The search asked this too. Asking again saves keeping the answer between steps.
      merged = rules.rules.merge(@log.op(earlier), @log.op(later)) else return
      @meet(earlier, point, later, merged, rules, reach)
    }
  }
}

// Whether an approach may go on. If not, the search that found the pair is postponed.
fn KeyedStretch.pays_for_trade(edit self) -> Bool {
  var search = @search.take() else return true
  if not @agenda.pays_to_go_on(search.trades, search.reason) {
    @agenda.postpone(search.task)
    return false
  }

  search.trades += 1
  @search = search
  true
}

// Merges the pair, and schedules the searches for any merges that this frees.
fn KeyedStretch.meet(
  edit self,
  earlier: Id,
  point: Id,
  later: Id,
  take merged: Merged<Op>,
  rules: KeyedRules<Op, K>,
  reach: Reach,
) {
  claim @end == old @end, @approach == old @approach
  claim if (old self).may_meet(earlier, point, later, merged, rules) and old @approach is none {
    @is_sound(rules) and @is_shortened_from(old self, rules)
  }

  first_between = @log.order.chain.neighbor(earlier, :forward)
  last_between = @log.order.chain.neighbor(later, :backward)
  following = @log.order.chain.neighbor(later, :forward)
  var lost_everything = [earlier, later].count(id => @log.touches_everything(id))
  if @agenda.has_cut_short {
    distance.before_merge(edit @agenda, @log, earlier, later, reach)
  }

  @agenda.remove_entry(earlier)
  @agenda.remove_entry(later)

  was_forward = @search.take()?.task.direction == :forward
  if @replace_pair(earlier, point, later, merged, rules) is some(id) {
    if @log.touches_everything(id) { lost_everything -= 1 }
    (forward, backward) = (Task { id, direction: :forward }, Task { id, direction: :backward })
    @agenda.schedule(forward)
    @agenda.schedule(backward)

    // Before those, it looks beyond the entries that its partner passed. If one that absorbs many
    // went over them again after each, it would take quadratic time.
    //
    // Going on forward changes which merges are made, since earlier partners otherwise come first.
    // So that's kept for a log that has shown itself to be costly, by having a search postponed.
    if was_forward and @agenda.has_ever_postponed {
      reached = if last_between is some(passed) and passed != point { passed } else { id }
      @search = Search { task: forward, reason: :after_merge, reached }
    } else if point != earlier and first_between is some(reached) {
      @search = Search { task: backward, reason: :after_merge, reached }
    }
  }

  if @agenda.has_cut_short and lost_everything > 0 and following is some(first) {
    distance.sweep(edit @agenda, @log, first, reach, :after_merge)
  }
}

// Replaces the pair by what they become, which stands just after `point`. Returns its id.
fn KeyedStretch.replace_pair(
  edit self,
  earlier: Id,
  point: Id,
  later: Id,
  take merged: Merged<Op>,
  rules: KeyedRules<Op, K>,
) -> Id? {
  spec ids = (old @log).order.chain
  spec is_safe = (old self).may_meet(earlier, point, later, old merged, rules)

  claim identical(self, KeyedStretch {
    ..old self,
    log: @log,
    canceled: @canceled,
    agenda: @agenda,
  })

  claim if is_safe {
    @log.is_keyed_by(rules) and @is_shortened_from(old self, rules)
  }

  claim if is_safe and result is some(made) {
    every id: Id {
      if ids.rank(earlier) < ids.rank(id) <= ids.rank(point) {
        0 <= @log.order.chain.rank(id) < @log.order.chain.rank(made)
      }
    }
  }

  claim if is_safe and result is some(made) {
    every id: Id {
      if ids.rank(point) < ids.rank(id) < ids.rank(later) {
        0 <= @log.order.chain.rank(made) < @log.order.chain.rank(id)
      }
    }
  }

  previous = if point == earlier { @log.order.chain.neighbor(earlier, :backward) } else { point }
  spec meeting = @meeting(earlier, point, later)
  second = @log.remove(later)
  first = @log.remove(earlier)
  spec shorter = @log
  prove if is_safe { @log.is_keyed_by(rules) }
  prove if is_safe { @log.order.chain.rank_after(previous) == meeting.point - 1 }
  originals = joined(first.originals, second.originals)
  spec both = originals
  var combined: Id? = none
  match take merged {
    :nothing => @canceled.push(originals)
    :one(op) => combined = @enter(previous, Entry { op, originals }, rules)
  }

  proof if is_safe {
    middle =
      @log.entries[meeting.point - 1..meeting.point - 1 + @log.entries.size - shorter.entries.size]
    prove identical(@log.entries, spliced((old @log).entries, meeting, middle))
    prove identical(@contents().entries, spliced((old self).contents().entries, meeting, middle))
    merge_is_recorded((old self).contents(), @contents(), meeting, middle, both, rules)
  }

  combined
}

// The claims above are written in terms of these definitions, which are never compiled.

pub spec fn KeyedStretch.contents(self) -> Contents<Op> {
  Contents { entries: @log.entries + @ahead.items(), canceled: @canceled }
}

pub spec fn KeyedStretch.is_unstarted(self) -> Bool {
  @log.entries.is_empty() and @search is none and @approach is none
}

// Whether what the fields say about the entries is so. Nothing relies on the agenda.
pub spec fn KeyedStretch.is_sound(self, rules: KeyedRules<Op, K>) -> Bool {
  ids = @log.order.chain
  @log.is_keyed_by(rules)
    and (if @search is some(Search { task, reached, .. }) and ids.has(task.id) {
      ids.has(reached) and ids.offset(task.id, task.direction, reached) >= 0
    })
    and if @approach is some(approach) { approach.is_sound(@log, rules) }
}

// Whether this is sound for any rules that the other is.
pub spec fn KeyedStretch.is_as_sound_as(self, other: KeyedStretch<Op, K>) -> Bool {
  every rules: KeyedRules<Op, K> {
    if other.is_sound(rules) { @is_sound(rules) }
  }
}

pub spec fn KeyedStretch.has_entered_beyond(self, position: Int) -> Bool {
  any entry in @log.entries { not has_any_before(entry.originals, position) }
}

// Whether this is a sound step further than the other, and only declared moves have been made.
pub spec fn KeyedStretch.follows_from(
  self,
  before: KeyedStretch<Op, K>,
  rules: KeyedRules<Op, K>,
) -> Bool {
  @is_sound(rules)
    and is_made_from(@contents(), before.contents(), rules)
    and @work_left().is_less_than(before.work_left())
}

spec fn KeyedStretch.is_shortened_from(
  self,
  before: KeyedStretch<Op, K>,
  rules: KeyedRules<Op, K>,
) -> Bool {
  is_made_from(@contents(), before.contents(), rules)
    and @contents().entries.size < before.contents().entries.size
}

spec fn is_made_from<Op: Owned, K: Key + Copy + Owned>(
  after: Contents<Op>,
  before: Contents<Op>,
  rules: KeyedRules<Op, K>,
) -> Bool {
  before.ledger().becomes(rules, after.ledger()) and after.keeps_accounts(before)
}

spec fn KeyedStretch.meeting(self, earlier: Id, point: Id, later: Id) -> Meeting {
  ids = @log.order.chain
  Meeting { earlier: ids.rank(earlier), point: ids.rank(point) + 1, later: ids.rank(later) }
}

// Whether the rules let the pair meet just after `point`, and say that this is what they become.
spec fn KeyedStretch.may_meet(
  self,
  earlier: Id,
  point: Id,
  later: Id,
  merged: Merged<Op>,
  rules: KeyedRules<Op, K>,
) -> Bool {
  (ops, meeting) = (@contents().ledger().log, @meeting(earlier, point, later))
  @log.is_keyed_by(rules)
    and is_allowed(rules, ops, meeting)
    and identical(
      remainder(rules, ops[meeting.earlier], ops[meeting.later]),
      if merged is :one(op) { [op] } else { [] },
    )
}

// Each step lowers one of these and leaves those before it alone, so the steps come to an end.
pub spec data KeyedWork {
  entries: Int = 0,
  unentered: Int = 0,
  sweeps: Int = 0,
  // A search only goes down these three. It's queued, then it runs and may be postponed, and if it
  // is, its next run is its last.
  queued: Int = 0,
  postponable: Int = 0,
  postponed: Int = 0,
  pairs: Int = 0,
  trades: Int = 0,
}

pub spec fn KeyedStretch.work_left(self) -> KeyedWork {
  ids = @log.order.chain
  KeyedWork {
    entries: @contents().entries.size,
    unentered: @ahead.size,
    sweeps: if @agenda.sweeps.is_empty() { 0 } else { 1 },
    queued: @agenda.queued_count(),
    postponable: if @search is some(search) and search.reason.may_be_postponed() { 1 } else { 0 },
    postponed: @agenda.postponed_count(),
    pairs: if @search is some(search) {
      if search.task.direction is :backward {
        ids.rank(search.reached) + 2
      } else {
        ids.ids.size - ids.rank(search.reached)
      }
    } else {
      0
    },
    trades: if @approach is some(approach) { approach.trades_left(ids) } else { 0 },
  }
}

pub spec fn KeyedWork.is_less_than(self, other: KeyedWork) -> Bool {
  if @entries != other.entries { return @entries < other.entries }
  if @unentered != other.unentered { return @unentered < other.unentered }
  if @sweeps != other.sweeps { return @sweeps < other.sweeps }
  if @queued != other.queued { return @queued < other.queued }
  if @postponable != other.postponable { return @postponable < other.postponable }
  if @postponed != other.postponed { return @postponed < other.postponed }
  if @pairs != other.pairs { return @pairs < other.pairs }
  @trades < other.trades
}
