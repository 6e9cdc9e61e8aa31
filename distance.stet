// How far apart a pair is when there are keys, and which pairs a merge brings closer together.
import ./agenda { Agenda, Task }
import ./chain { Direction, Id }
import ./keyed_log { KeyedLog }
import ./stretch { Reach }

// The distance is one plus the number of entries between the two that are related to either.
pub fn is_within<Op: Owned, K: Key + Copy + Owned>(
  log: KeyedLog<Op, K>,
  earlier: Id,
  later: Id,
  reach: Reach,
) -> Bool {
  if reach >= log.order.chain.id_limit() { return true }

  var reached = earlier
  for _ in 0..reach {
    reached = log.order.nearer(
      log.next_related(earlier, reached, :forward),
      log.next_related(later, reached, :forward),
      :forward,
    ) else return true

    if not log.order.is_before(reached, later) { return true }
  }

  false
}

// Schedules the searches that may get further once this pair has left the log.
pub fn before_merge<Op: Owned, K: Key + Copy + Owned>(
  edit waiting: Agenda,
  log: KeyedLog<Op, K>,
  earlier: Id,
  later: Id,
  reach: Reach,
) {
  for leaving in [earlier, later] {
    for direction in Direction.all {
      for id in log.nearest_by_key(leaving, direction.opposite(), reach) {
        waiting.defer_if_cut_short(Task { id, direction })
      }
    }
  }

  // One that touches everything counts toward every distance, so it matters where it moves to.
  // There are fewer than `reach` entries on its way.
  if not log.touches_everything(earlier) and not log.touches_everything(later) { return }
  var id = earlier
  for _ in 0..reach {
    id = log.order.chain.neighbor(id, :forward) else return
    if id == later { return }
    for direction in Direction.all { waiting.defer(Task { id, direction }) }
  }
}

// A merge just before `first` has left fewer entries that touch everything. That brings closer
// every pair that's on both sides of it, but not enough if `reach` such entries are still between
// them.
pub fn after_losing_everything<Op: Owned, K: Key + Copy + Owned>(
  edit waiting: Agenda,
  log: KeyedLog<Op, K>,
  first: Id,
  reach: Reach,
) {
  var id = first, left: Int = reach
  for _ in 0..log.order.chain.id_limit() {
    waiting.defer(Task { id, direction: :backward })
    if log.touches_everything(id) { left -= 1 }
    if left <= 0 { return }
    id = log.order.chain.neighbor(id, :forward) else return
  }
}
