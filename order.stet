// A chain that can also say at once which of two ids comes first. It labels them with numbers that
// rise along the chain, and spreads those out where they get crowded, as Dietz and Sleator do.
import ./chain { Chain, Direction, Id, store, unknown_id }

const label_limit = 1 << 62

// This leaves room at the end of the chain, which is where most ids are added.
const widest_gap = 1 << 32

type Label = Int where 0 <= it <= label_limit

pub type Order { pub readonly chain: Chain = Chain(), labels: List<Label> = [] }

pub fn Order.new() -> Order { Order {} }

pub fn Order.is_before(self, id: Id, other: Id) -> Bool {
  (@labels.get(id) else unknown_id()) < (@labels.get(other) else unknown_id())
}

// The one that a walk in this direction would come to first.
pub fn Order.nearer(self, one: Id?, other: Id?, direction: Direction) -> Id? {
  first = one else return other
  second = other else return one
  if @is_before(first, second) == (direction is :forward) { first } else { second }
}

// Adds an id just after `previous`, or at the front if that's none.
pub fn Order.insert(edit self, previous: Id?) -> Id {
  id = @chain.insert(previous)
  store(edit @labels, id, 0)
  spread(edit @labels, @chain, roomy_run(@labels, @chain, id))
  id
}

pub fn Order.remove(edit self, id: Id) { @chain.remove(id) }

// Some ids in a row, and the labels that theirs have to lie between.
data Run { first: Id, count: Size, low: Label, high: Label }

// Finds a run around a new id that has room for its labels. A longer run has to have wider gaps,
// which is why only a logarithmic number are relabeled on average.
fn roomy_run(labels: [Label], ids: Chain, id: Id) -> Run {
  var first = id, last = id, count: Size = 1
  loop {
    (before, after) = (ids.neighbor(first, :backward), ids.neighbor(last, :forward))
    low: Label = if before is some(other) { labels[other] } else { 0 }
    high: Label = if after is some(other) { labels[other] } else { label_limit }
    is_crowded = (high - low) / (count + 1) < count
    if is_crowded and after is some(other) {
      last = other
    } else if is_crowded and before is some(other) {
      first = other
    } else {
      return Run { first, count, low, high }
    }

    count += 1
  }
}

fn spread(edit labels: List<Label>, ids: Chain, run: Run) {
  gap = min((run.high - run.low) / (run.count + 1), widest_gap)
  var next: Id? = run.first
  for done in 0..run.count {
    id = next else unknown_id()
    labels[id] = run.low + (done + 1) * gap
    next = ids.neighbor(id, :forward)
  }
}
