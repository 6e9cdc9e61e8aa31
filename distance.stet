// How far apart a pair is when there are keys, and which pairs a merge brings closer together.
import ./agenda { Agenda, Reason, Task }
import ./chain { Direction, Id }
import ./keyed_log { KeyedLog }
import ./rules { Reach }

// The distance is one plus the number of entries between the two that are related to either.
pub fn is_within<Op: Owned, K: Key + Copy + Owned>(
  log: KeyedLog<Op, K>,
  earlier: Id,
  later: Id,
  reach: Reach,
) -> Bool {
  if reach >= log.order.chain.id_limit() { return true }

  var reached = earlier
  for _ in 0..reach {
    reached = log.order.nearer(
      log.next_related(earlier, reached, :forward),
      log.next_related(later, reached, :forward),
      :forward,
    ) else return true

    if not log.order.is_before(reached, later) { return true }
  }

  false
}

// Schedules the searches that may get further once this pair has left the log.
pub fn before_merge<Op: Owned, K: Key + Copy + Owned>(
  edit waiting: Agenda,
  log: KeyedLog<Op, K>,
  earlier: Id,
  later: Id,
  reach: Reach,
) {
  for leaving in [earlier, later] {
    // A sweep that was to start here starts at the next entry instead.
    if waiting.sweeps.has(leaving) and log.order.chain.neighbor(leaving, :forward) is some(next) {
      waiting.postpone_sweep(next)
    }

    for direction in Direction.all {
      for id in log.nearest_by_key(leaving, direction.opposite(), reach) {
        waiting.retry_if_cut_short(Task { id, direction })
      }
    }
  }

  // One that touches everything counts toward every distance, so it matters where it moves to.
  // There are fewer than `reach` entries on its way.
  if not log.touches_everything(earlier) and not log.touches_everything(later) { return }
  var id = earlier
  for _ in 0..reach {
    id = log.order.chain.neighbor(id, :forward) else return
    if id == later { return }
    for direction in Direction.all { waiting.retry_when_idle(Task { id, direction }) }
  }
}

// A merge just before `first` has left fewer entries that touch everything. That brings closer
// every pair that's on both sides of it, but not enough if `reach` such entries are still between
// them. This schedules their searches, as far as the next sweep that has been postponed.
pub fn sweep<Op: Owned, K: Key + Copy + Owned>(
  edit waiting: Agenda,
  log: KeyedLog<Op, K>,
  first: Id,
  reach: Reach,
  reason: Reason,
) {
  var id = first, left: Int = reach
  for done in 0..log.order.chain.id_limit() {
    if not waiting.pays_to_go_on(done, reason) { return waiting.postpone_sweep(id) }
    waiting.retry_when_idle(Task { id, direction: :backward })
    if log.touches_everything(id) { left -= 1 }
    if left <= 0 { return }
    id = log.order.chain.neighbor(id, :forward) else return
    if waiting.sweeps.has(id) { return }
  }
}

// Each stops where the next starts, so together they go over the log once at most.
pub fn do_postponed_sweeps<Op: Owned, K: Key + Copy + Owned>(
  edit waiting: Agenda,
  log: KeyedLog<Op, K>,
  reach: Reach,
) {
  claim waiting.sweeps.is_empty()

  for first in waiting.sweeps.keys() { sweep(edit waiting, log, first, reach, :last_resort) }
  waiting.clear_sweeps()
}
