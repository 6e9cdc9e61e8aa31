// Keeps track of which entries have to search again, because a merge may have freed a pair.
//
// A slip here could miss a merge or waste time, but couldn't make a wrong one.
import ./chain { Direction, Id, unknown_id }
import ./order { Order }

// An entry's search for a partner, on one side of it.
pub data Task { id: Id, direction: Direction }

data Side {
  // An entry that this one can't pass, and that has kept it from a partner.
  blocker: Id? = none,
  // Whether it may have a partner that was out of reach.
  is_cut_short: Bool = false,
  is_due: Bool = false,
}

data Status { sides: [Side; 2] = [Side {}, Side {}], blocks: List<Task> = [] }

pub type Agenda {
  // Indexed by id.
  statuses: List<Status> = [],
  // The last is done first. One that's no longer due is skipped when its turn comes.
  urgent: List<Task> = [],
  // Searches that may now reach further. Most find nothing, and many merges would ask for the same
  // ones, so they wait until there's nothing else to do.
  deferred: Deque<Task> = Deque(),
  // Whether the reach has ever mattered.
  pub readonly has_cut_short: Bool = false,
}

pub fn Agenda.new() -> Agenda { Agenda {} }

pub fn Agenda.add_entry(edit self, id: Id) {
  while @statuses.size <= id { @statuses.push(Status {}) }
}

// Forgets an entry that has merged. Those that it blocked will search again.
pub fn Agenda.remove_entry(edit self, id: Id) {
  for task in replace(edit @status(id), Status {}).blocks {
    if @side(task).blocker == id {
      @side(task).blocker = none
      @schedule(task)
    }
  }
}

pub fn Agenda.schedule(edit self, task: Task) {
  @side(task).is_due = true
  @urgent.push(task)
}

pub fn Agenda.cut_short(edit self, task: Task) {
  @side(task).is_cut_short = true
  @has_cut_short = true
}

pub fn Agenda.defer(edit self, task: Task) {
  if not replace(edit @side(task).is_due, true) { @deferred.push_back(task) }
}

pub fn Agenda.defer_if_cut_short(edit self, task: Task) {
  if replace(edit @side(task).is_cut_short, false) { @defer(task) }
}

pub fn Agenda.is_due(self, id: Id) -> Bool { @status(id).sides.any(side => side.is_due) }

pub fn Agenda.has_urgent(self) -> Bool { not @urgent.is_empty() }

pub fn Agenda.is_empty(self) -> Bool { @urgent.is_empty() and @deferred.is_empty() }

// Takes one task off the agenda, and returns it if it's still due.
pub fn Agenda.pop(edit self) -> Task? {
  task = try (@urgent.pop() else @deferred.pop_front())
  if replace(edit @side(task).is_due, false) { task } else { none }
}

pub fn Agenda.block(edit self, task: Task, blocker: Id) {
  if @side(task).blocker == blocker { return }
  @side(task).blocker = blocker
  @status(blocker).blocks.push(task)
}

pub fn Agenda.blocker(self, task: Task) -> Id? { @side(task).blocker }

// Whether this entry is known to be blocked before it gets past the other. If each pair that can't
// meet walked to its blockers again, they'd take cubic time.
pub fn Agenda.cannot_pass(self, id: Id, other: Id, order: Order) -> Bool {
  @blocker(Task { id, direction: :forward }) is some(first) and not order.is_before(other, first)
}

fn Agenda.status(self, id: Id) -> edit Status {
  if id >= @statuses.size { unknown_id() }
  @statuses[id]
}

fn Agenda.side(self, task: Task) -> edit Side { @status(task.id).sides[Int(task.direction)] }

pub spec fn Agenda.size(self) -> Int { @urgent.size + @deferred.size }
