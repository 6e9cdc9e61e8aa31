// Compacts the operations between two protected positions by their keys, a small step at a time.
//
// Each operation in turn enters the log, and searches the related ones before it for a partner.
// A combined operation searches on both sides, and so may free more merges by its new keys.
import ./agenda { Agenda, Task }
import ./approach { Approach }
import ./chain { Id }
import ./distance
import ./keyed_log { KeyedLog }
import ./rules { KeyedRules, Merged }
import ./stretch { Entry, Reach, Stretch, joined }

// The entries are those in the log and then those ahead, whose keys haven't been asked for yet.
pub type KeyedStretch<Op: Owned, K: Key + Copy + Owned> {
  // The position in the original log where this stretch ends.
  pub readonly end: Size,
  log: KeyedLog<Op, K>,
  ahead: Deque<Entry<Op>>,
  canceled: List<List<Int>>,
  agenda: Agenda = Agenda(),
  search: Search? = none,
  // The search waits while a pair that it found is brought together.
  approach: Approach? = none,
}

// The entries as far as `reached` have been tried.
data Search { task: Task, reached: Id, reach_left: Int }

pub fn KeyedStretch.new(take part: Stretch<Op>) -> KeyedStretch<Op, K> {
  end = part.end
  (entries, canceled) = part.into_parts()
  KeyedStretch { end, log: KeyedLog.new(), ahead: Deque.of(entries), canceled }
}

pub fn KeyedStretch.is_done(self) -> Bool {
  @approach is none and @search is none and @agenda.is_empty() and @ahead.is_empty()
}

// Calls each rule at most once, including the key function.
pub fn KeyedStretch.step(edit self, rules: KeyedRules<Op, K>, reach: Reach) {
  if @approach.take() is some(approach) {
    @bring_closer(approach, rules, reach)
  } else if @search.take() is some(search) {
    @try_next(search, rules, reach)
  } else if @agenda.has_urgent() or @ahead.is_empty() {
    if @agenda.pop() is some(task) { @start_search(task, reach) }
  } else if @ahead.pop_front() is some(entry) {
    id = @enter(@log.order.chain.last, entry, rules)
    @start_search(Task { id, direction: :backward }, reach)
  }
}

// Returns the entries and the canceled groups as they stand.
pub fn KeyedStretch.into_stretch(take self) -> Stretch<Op> {
  var entries = (take @log).into_entries()
  entries.append((take @ahead).into_list())
  Stretch.new(entries, @end, take @canceled)
}

fn KeyedStretch.enter(
  edit self,
  previous: Id?,
  take entry: Entry<Op>,
  rules: KeyedRules<Op, K>,
) -> Id {
  keys = rules.ask_keys(entry.op)
  id = @log.insert(previous, entry, keys)
  @agenda.add_entry(id)
  id
}

fn KeyedStretch.start_search(edit self, task: Task, reach: Reach) {
  @search = Search { task, reached: task.id, reach_left: reach }
}

// The search goes on past a blocker, since an entry beyond that may be able to come to this one.
fn KeyedStretch.try_next(edit self, search: Search, rules: KeyedRules<Op, K>, reach: Reach) {
  Task { id, direction } = search.task
  other = @log.next_related(id, search.reached, direction) else return
  if search.reach_left <= 0 { return @agenda.cut_short(search.task) }
  @search = Search { ..search, reached: other, reach_left: search.reach_left - 1 }

  (earlier, later) = if direction is :backward { (other, id) } else { (id, other) }
  if rules.rules.merge(@log.op(earlier), @log.op(later)) is none { return }
  if @agenda.keeps_apart(earlier, later, @log.order) { return }
  if distance.is_within(@log, earlier, later, reach) {
    @approach = Approach(earlier, later)
  } else {
    @agenda.cut_short(Task { id: earlier, direction: :forward })
    @agenda.cut_short(Task { id: later, direction: :backward })
  }
}

fn KeyedStretch.bring_closer(
  edit self,
  approach: Approach,
  rules: KeyedRules<Op, K>,
  reach: Reach,
) {
  Approach { earlier, later, .. } = approach
  match approach.step(@log, rules.rules) {
    :under_way(closer) => @approach = closer
    :blocked(first, second) => {
      @agenda.block(Task { id: earlier, direction: :forward }, first)
      @agenda.block(Task { id: later, direction: :backward }, second)
    }
    :meets_after(point) => {
      // The search asked this too. Asking again saves keeping the answer between steps.
      merged = rules.rules.merge(@log.op(earlier), @log.op(later)) else return
      @meet(earlier, point, later, merged, rules, reach)
    }
  }
}

// Merges the pair, and schedules the searches for any merges that this frees.
fn KeyedStretch.meet(
  edit self,
  earlier: Id,
  point: Id,
  later: Id,
  take merged: Merged<Op>,
  rules: KeyedRules<Op, K>,
  reach: Reach,
) {
  first_between = @log.order.chain.neighbor(earlier, :forward)
  following = @log.order.chain.neighbor(later, :forward)
  touching_everything = @log.count_touching_everything()
  if @agenda.has_cut_short {
    distance.before_merge(edit @agenda, @log, earlier, later, reach)
  }

  @agenda.remove_entry(earlier)
  @agenda.remove_entry(later)

  @search = none
  if @replace_pair(earlier, point, later, merged, rules) is some(id) {
    @agenda.schedule(Task { id, direction: :forward })
    task = Task { id, direction: :backward }
    @agenda.schedule(task)

    // It looks first beyond those that the earlier one passed. If one that absorbs many went back
    // over them after each, it would take quadratic time.
    if point != earlier and first_between is some(reached) {
      @search = Search { task, reached, reach_left: reach }
    }
  }

  has_lost_one = @log.count_touching_everything() < touching_everything
  if @agenda.has_cut_short and has_lost_one and following is some(first) {
    distance.after_losing_everything(edit @agenda, @log, first, reach)
  }
}

// Replaces the pair by what they become, which stands just after `point`. Returns its id.
fn KeyedStretch.replace_pair(
  edit self,
  earlier: Id,
  point: Id,
  later: Id,
  take merged: Merged<Op>,
  rules: KeyedRules<Op, K>,
) -> Id? {
  previous = if point == earlier { @log.order.chain.neighbor(earlier, :backward) } else { point }
  second = @log.remove(later)
  first = @log.remove(earlier)
  originals = joined(first.originals, second.originals)
  match take merged {
    :nothing => {
      @canceled.push(originals)
      none
    }
    :one(op) => @enter(previous, Entry { op, originals }, rules)
  }
}
