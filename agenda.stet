// Keeps track of which entries have to search again, because a merge may have freed a pair.
//
// A search waits in one of three queues:
// - `schedule` is for one that a merge has unblocked. It's made before another entry enters the
//   log.
// - `retry_when_idle` is for one that may now reach further. Most find nothing, and many merges
//   would ask for the same ones, so they wait until every entry has entered.
// - `postpone` is for one that costs too much just now.
//
// An entry that's related to many others may merge again and again, and to go over them all each
// time would take quadratic time. So long jobs are paid for from an allowance, which is earned by
// the searches that can't be avoided. While it's overdrawn they're postponed, and one that many
// merges ask for is then done just once.
//
// A slip here could miss a merge or waste time, but couldn't make a wrong one.
import ./chain { Direction, Id, unknown_id }
import ./order { Order }

// A job that goes over no more entries than this is always done at once.
const short_job = 16

// An entry's search for a partner, on one side of it.
pub data Task { id: Id, direction: Direction }

// Why a search is made, which decides how it's paid for.
pub type Reason =
  | new_entry
  | after_merge
  | catching_up  // It was postponed, and the allowance has recovered.
  | last_resort  // It was postponed, and there's nothing else to do.

// Such a search earns allowance, and only pays to bring a pair together.
fn Reason.is_unavoidable(self) -> Bool { self is :new_entry | :last_resort }

// Such a search runs to its end whatever that costs, or it could be postponed forever.
fn Reason.was_postponed(self) -> Bool { self is :catching_up | :last_resort }

data Side {
  // An entry that this one can't pass, and that has kept it from a partner.
  blocker: Id? = none,
  // Whether it may have a partner that was out of reach.
  is_cut_short: Bool = false,
  is_due: Bool = false,
}

data Status { sides: [Side; 2] = [Side {}, Side {}], blocks: List<Task> = [] }

pub type Agenda {
  // Indexed by id.
  statuses: List<Status> = [],
  // The last is done first. One that's no longer due is skipped when its turn comes.
  urgent: List<Task> = [],
  retries: Deque<Task> = Deque(),
  postponed: Deque<Task> = Deque(),
  // How many times each task is in `postponed`. It waits for its last turn, so that others can go
  // before it.
  turns_left: Map<Task, Int> = Map(),
  pub readonly has_ever_postponed: Bool = false,
  // The entries where a sweep has been postponed, which is until there's no task left.
  pub readonly sweeps: Set<Id> = Set(),
  allowance: i128 = 0,
  // Whether the reach has ever mattered.
  pub readonly has_cut_short: Bool = false,
}

pub fn Agenda.new() -> Agenda { Agenda {} }

pub fn Agenda.add_entry(edit self, id: Id) {
  while @statuses.size <= id { @statuses.push(Status {}) }
}

// Forgets an entry that has merged. Those that it blocked will search again.
pub fn Agenda.remove_entry(edit self, id: Id) {
  if not @sweeps.is_empty() { _ = @sweeps.swap_remove(id) }
  var is_paid_for = true
  for done, task in replace(edit @status(id), Status {}).blocks {
    is_paid_for = is_paid_for and @pays_to_go_on(done, :after_merge)
    if @side(task).blocker == id {
      @side(task).blocker = none
      if is_paid_for { @schedule(task) } else { @postpone(task) }
    }
  }
}

// A step of a search pays for both of a pair to pass each other, so nothing is postponed in a log
// where nothing merges.
pub fn Agenda.earn_for_step(edit self, reason: Reason) {
  if reason.is_unavoidable() { @allowance += 2 }
}

// Whether a search that has tried this many entries may try another.
pub fn Agenda.pays_to_search(edit self, tried: Int, reason: Reason) -> Bool {
  reason.is_unavoidable() or @pays_to_go_on(tried, reason)
}

// Whether a job that has gone over this many entries may go on to another. Once it has been let
// past the length of a short one, it may overdraw the allowance to finish.
pub fn Agenda.pays_to_go_on(edit self, done: Int, reason: Reason) -> Bool {
  if done < short_job { return true }
  if done == short_job and not reason.was_postponed() and @allowance < 0 { return false }
  @allowance -= 1
  true
}

pub fn Agenda.postpone(edit self, task: Task) {
  @side(task).is_due = true
  @turns_left.get_or_insert(task, 0) += 1
  @postponed.push_back(task)
  @has_ever_postponed = true
}

pub fn Agenda.schedule(edit self, task: Task) {
  @side(task).is_due = true
  @urgent.push(task)
}

pub fn Agenda.cut_short(edit self, task: Task) {
  @side(task).is_cut_short = true
  @has_cut_short = true
}

pub fn Agenda.retry_when_idle(edit self, task: Task) {
  if not replace(edit @side(task).is_due, true) { @retries.push_back(task) }
}

pub fn Agenda.retry_if_cut_short(edit self, task: Task) {
  if replace(edit @side(task).is_cut_short, false) { @retry_when_idle(task) }
}

pub fn Agenda.postpone_sweep(edit self, first: Id) { _ = @sweeps.add(first) }

pub fn Agenda.clear_sweeps(edit self) { @sweeps = Set() }

pub fn Agenda.is_due(self, id: Id) -> Bool {
  @status(id).sides.any(side => side.is_due) or @sweeps.has(id)
}

// Whether there's a task to do before another entry enters the log.
pub fn Agenda.has_urgent(self) -> Bool { not @urgent.is_empty() or @can_catch_up() }

pub fn Agenda.has_task(self) -> Bool {
  not (@urgent.is_empty() and @retries.is_empty() and @postponed.is_empty())
}

pub fn Agenda.is_empty(self) -> Bool { not @has_task() and @sweeps.is_empty() }

// Takes one task off the agenda, and returns it if it's still due.
pub fn Agenda.pop(edit self) -> (Task, Reason)? {
  if @urgent.pop() is some(urgent) { return @if_due(urgent, :after_merge) }
  if not @can_catch_up() and @retries.pop_front() is some(task) {
    return @if_due(task, :after_merge)
  }

  reason: Reason = if @can_catch_up() { :catching_up } else { :last_resort }
  task = try @postponed.pop_front()
  edit left = @turns_left.get_or_insert(task, 0)
  left -= 1
  if left != 0 { return none }
  _ = @turns_left.swap_remove(task)
  @if_due(task, reason)
}

fn Agenda.if_due(edit self, task: Task, reason: Reason) -> (Task, Reason)? {
  if replace(edit @side(task).is_due, false) { (task, reason) } else { none }
}

fn Agenda.can_catch_up(self) -> Bool { not @postponed.is_empty() and @allowance >= 0 }

pub fn Agenda.block(edit self, task: Task, blocker: Id) {
  if @side(task).blocker == blocker { return }
  @side(task).blocker = blocker
  @status(blocker).blocks.push(task)
}

pub fn Agenda.blocker(self, task: Task) -> Id? { @side(task).blocker }

// Whether this entry is known to be blocked before it gets past the other. If each pair that can't
// meet walked to its blockers again, they'd take cubic time.
pub fn Agenda.cannot_pass(self, id: Id, other: Id, order: Order) -> Bool {
  @blocker(Task { id, direction: :forward }) is some(first) and not order.is_before(other, first)
}

fn Agenda.status(self, id: Id) -> edit Status {
  if id >= @statuses.size { unknown_id() }
  @statuses[id]
}

fn Agenda.side(self, task: Task) -> edit Side { @status(task.id).sides[Int(task.direction)] }

// The claims in keyed_stretch.stet use these, which are never compiled.

pub spec fn Agenda.queued_count(self) -> Int { @urgent.size + @retries.size }

pub spec fn Agenda.postponed_count(self) -> Int { @postponed.size }

pub spec fn Reason.may_be_postponed(self) -> Bool { not @was_postponed() }
