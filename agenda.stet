// Keeps track of which entries have to search again, because a merge may have freed a pair.
//
// An entry that's related to many others may merge again and again, and to go over them all each
// time would take quadratic time. So long jobs are paid for from an allowance, which is earned by
// the searches that can't be avoided. While it's overdrawn they're postponed, and one that many
// merges ask for is then done just once.
//
// A slip here could miss a merge or waste time, but couldn't make a wrong one.
import ./chain { Direction, Id, unknown_id }
import ./order { Order }

// A job that goes over no more entries than this is always done at once.
const short_job = 16

// An entry's search for a partner, on one side of it.
pub data Task { id: Id, direction: Direction }

// Why a search is made. One that earns doesn't pay, except to bring a pair together.
pub table Reason | earns: Bool | may_wait: Bool {
  first          | true        | true   // The entry is new.
  again          | false       | true   // A merge has asked for it.
  catching_up    | false       | false  // It was postponed, and the allowance has recovered.
  last_resort    | true        | false  // It was postponed, and there's nothing else to do.
}

data Side {
  // An entry that this one can't pass, and that has kept it from a partner.
  blocker: Id? = none,
  // Whether it may have a partner that was out of reach.
  is_cut_short: Bool = false,
  is_due: Bool = false,
}

data Status { sides: [Side; 2] = [Side {}, Side {}], blocks: List<Task> = [] }

pub type Agenda {
  // Indexed by id.
  statuses: List<Status> = [],
  // The last is done first. One that's no longer due is skipped when its turn comes.
  urgent: List<Task> = [],
  // Searches that may now reach further. Most find nothing, and many merges would ask for the same
  // ones, so they wait until there's nothing else to do.
  deferred: Deque<Task> = Deque(),
  // A task that's here more than once waits for its last turn, so that others can go before it.
  postponed: Deque<Task> = Deque(),
  turns_left: Map<Task, Int> = Map(),
  // The entries where a sweep has been postponed, which is until there's no task left.
  pub readonly sweeps: Set<Id> = Set(),
  allowance: i128 = 0,
  // Whether the reach has ever mattered.
  pub readonly has_cut_short: Bool = false,
}

pub fn Agenda.new() -> Agenda { Agenda {} }

pub fn Agenda.add_entry(edit self, id: Id) {
  while @statuses.size <= id { @statuses.push(Status {}) }
}

// Forgets an entry that has merged. Those that it blocked will search again.
pub fn Agenda.remove_entry(edit self, id: Id) {
  if not @sweeps.is_empty() { _ = @sweeps.swap_remove(id) }
  var is_paid_for = true
  for done, task in replace(edit @status(id), Status {}).blocks {
    is_paid_for = is_paid_for and @pays_to_go_on(done, :again)
    if @side(task).blocker == id {
      @side(task).blocker = none
      if is_paid_for { @schedule(task) } else { @postpone(task) }
    }
  }
}

// A step of a search pays for both of a pair to pass each other, so nothing is postponed in a log
// where nothing merges.
pub fn Agenda.earn(edit self) { @allowance += 2 }

// Whether a job that has gone over this many entries may go on to another. Once it has been let
// past the length of a short one, it may overdraw the allowance to finish.
pub fn Agenda.pays_to_go_on(edit self, done: Int, reason: Reason) -> Bool {
  if done < short_job { return true }
  if done == short_job and reason.may_wait and @allowance < 0 { return false }
  @allowance -= 1
  true
}

pub fn Agenda.has_ever_postponed(self) -> Bool { not @turns_left.is_empty() }

pub fn Agenda.postpone(edit self, task: Task) {
  @side(task).is_due = true
  @turns_left.get_or_insert(task, 0) += 1
  @postponed.push_back(task)
}

pub fn Agenda.schedule(edit self, task: Task) {
  @side(task).is_due = true
  @urgent.push(task)
}

pub fn Agenda.cut_short(edit self, task: Task) {
  @side(task).is_cut_short = true
  @has_cut_short = true
}

pub fn Agenda.defer(edit self, task: Task) {
  if not replace(edit @side(task).is_due, true) { @deferred.push_back(task) }
}

pub fn Agenda.defer_if_cut_short(edit self, task: Task) {
  if replace(edit @side(task).is_cut_short, false) { @defer(task) }
}

pub fn Agenda.postpone_sweep(edit self, first: Id) { _ = @sweeps.add(first) }

pub fn Agenda.clear_sweeps(edit self) { @sweeps = Set() }

pub fn Agenda.is_due(self, id: Id) -> Bool {
  @status(id).sides.any(side => side.is_due) or @sweeps.has(id)
}

// Whether there's a task to do before another entry enters the log.
pub fn Agenda.has_urgent(self) -> Bool { not @urgent.is_empty() or @can_catch_up() }

pub fn Agenda.has_task(self) -> Bool {
  not (@urgent.is_empty() and @deferred.is_empty() and @postponed.is_empty())
}

pub fn Agenda.is_empty(self) -> Bool { not @has_task() and @sweeps.is_empty() }

// Takes one task off the agenda, and returns it if it's still due.
pub fn Agenda.pop(edit self) -> (Task, Reason)? {
  if @urgent.pop() is some(urgent) { return @if_due(urgent, :again) }
  if not @can_catch_up() and @deferred.pop_front() is some(task) { return @if_due(task, :again) }

  reason: Reason = if @can_catch_up() { :catching_up } else { :last_resort }
  task = try @postponed.pop_front()
  edit left = @turns_left.get_or_insert(task, 0)
  left -= 1
  if left == 0 { @if_due(task, reason) } else { none }
}

fn Agenda.if_due(edit self, task: Task, reason: Reason) -> (Task, Reason)? {
  if replace(edit @side(task).is_due, false) { (task, reason) } else { none }
}

fn Agenda.can_catch_up(self) -> Bool { not @postponed.is_empty() and @allowance >= 0 }

pub fn Agenda.block(edit self, task: Task, blocker: Id) {
  if @side(task).blocker == blocker { return }
  @side(task).blocker = blocker
  @status(blocker).blocks.push(task)
}

pub fn Agenda.blocker(self, task: Task) -> Id? { @side(task).blocker }

// Whether this entry is known to be blocked before it gets past the other. If each pair that can't
// meet walked to its blockers again, they'd take cubic time.
pub fn Agenda.cannot_pass(self, id: Id, other: Id, order: Order) -> Bool {
  @blocker(Task { id, direction: :forward }) is some(first) and not order.is_before(other, first)
}

fn Agenda.status(self, id: Id) -> edit Status {
  if id >= @statuses.size { unknown_id() }
  @statuses[id]
}

fn Agenda.side(self, task: Task) -> edit Side { @status(task.id).sides[Int(task.direction)] }

// A task counts for less as it goes from waiting, to a search that may be postponed, to postponed.
pub spec fn Agenda.weight(self) -> Int { 3 * (@urgent.size + @deferred.size) + @postponed.size }

pub spec fn Reason.weight(self) -> Int {
  if @may_wait { 2 } else { 0 }
}
