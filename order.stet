// A chain that can also say at once which of two ids comes first. It labels them with numbers that
// rise along the chain, and spreads those out where they get crowded, as Dietz and Sleator do.
import ./chain { Chain, Direction, Id, store, unknown_id }

const label_limit = 1 << 62

// This leaves room at the end of the chain, which is where most ids are added.
const widest_gap = 1 << 32

type Label = Int where 0 <= it <= label_limit

pub type Order { pub readonly chain: Chain = Chain(), labels: List<Label> = [] }
  claim @labels.size == @chain.id_limit(), rise_outside(@labels, @chain, 0, 0)

pub fn Order.new() -> Order {
  claim result.chain.ids.is_empty(), result.chain.id_limit() == 0

  Order {}
}

pub fn Order.is_before(self, id: Id, other: Id) -> Bool {
  claim if @chain.has(id) and @chain.has(other) { result == (@chain.rank(id) < @chain.rank(other)) }

  (@labels.get(id) else unknown_id()) < (@labels.get(other) else unknown_id())
}

// The one that a walk in this direction would come to first.
pub fn Order.nearer(self, one: Id?, other: Id?, direction: Direction) -> Id? {
  first = one else return other
  second = other else return one
  if @is_before(first, second) == (direction is :forward) { first } else { second }
}

// Adds an id just after `previous`, or at the front if that's none.
pub fn Order.insert(edit self, previous: Id?) -> Id {
  spec before = old @chain
  spec at = before.rank_after(previous)

  claim if previous is some(other) { before.has(other) }
  claim 0 <= at <= before.ids.size, @chain.ids == before.ids[..at] + [result] + before.ids[at..]
  claim @chain.adds(result, at, before)
  claim result <= before.id_limit(), @chain.id_limit() == max(before.id_limit(), result + 1)

  id = @chain.insert(previous)
  store(edit @labels, id, 0)
  spread(edit @labels, @chain, roomy_run(@labels, @chain, id))
  id
}

pub fn Order.remove(edit self, id: Id) {
  spec before = old @chain
  spec at = before.rank(id)

  claim 0 <= at < before.ids.size, @chain.ids == before.ids[..at] + before.ids[at + 1..]
  claim before.adds(id, at, @chain), @chain.id_limit() == before.id_limit()

  @chain.remove(id)
}

// Some ids in a row, and the labels that theirs have to lie between.
data Run { first: Id, count: Size, low: Label, high: Label }

// Finds a run around a new id that has room for its labels. A longer run has to have wider gaps,
// which is why only a logarithmic number are relabeled on average.
fn roomy_run(labels: [Label], ids: Chain, id: Id) -> Run {
  require labels.size == ids.id_limit()
  claim ids.has(result.first),
    ids.rank(result.first) <= ids.rank(id) < ids.rank(result.first) + result.count
  claim result.fits(labels, ids)

  var first = id, last = id, count: Size = 1
  loop {
    invariant ids.rank(first) <= ids.rank(id) <= ids.rank(last),
      count == ids.rank(last) - ids.rank(first) + 1
    decreases ids.id_limit() - count

    (before, after) = (ids.neighbor(first, :backward), ids.neighbor(last, :forward))
    low: Label = if before is some(other) { labels[other] } else { 0 }
    high: Label = if after is some(other) { labels[other] } else { label_limit }
    is_crowded = (high - low) / (count + 1) < count
    if is_crowded and after is some(other) {
      last = other
    } else if is_crowded and before is some(other) {
      first = other
    } else {
      return Run { first, count, low, high }
    }

    count += 1
  }
}

fn spread(edit labels: List<Label>, ids: Chain, run: Run) {
  spec start = ids.rank(run.first)
  spec is_sound =
    run.fits(old labels, ids) and rise_outside(old labels, ids, start, start + run.count)

  require labels.size == ids.id_limit(), run.first < labels.size, run.low <= run.high
  claim labels.size == old labels.size
  claim if is_sound { rise_outside(labels, ids, 0, 0) }

  gap = min((run.high - run.low) / (run.count + 1), widest_gap)
  var next: Id? = run.first
  for done in 0..run.count {
    invariant if is_sound { next == ids.ids.get(start + done) }
    invariant if is_sound {
      every other, label in labels {
        label
          == if start <= ids.rank(other) < start + done {
            run.low + (ids.rank(other) - start + 1) * gap
          } else {
            (old labels)[other]
          }
      }
    }

    id = next else unknown_id()
    labels[id] = run.low + (done + 1) * gap
    next = ids.neighbor(id, :forward)
  }
}

// The claims above are written in terms of these definitions, which are never compiled.

// Whether the labels rise along the chain, leaving out the ids at the indexes `from..to`.
spec fn rise_outside(labels: [Label], ids: Chain, from: Int, to: Int) -> Bool {
  every one, low in labels {
    every other, high in labels {
      if 0 <= ids.rank(one) < ids.rank(other)
          and not (from <= ids.rank(one) < to)
          and not (from <= ids.rank(other) < to) {
        low < high
      }
    }
  }
}

// Whether the run has room for its labels, between those of its neighbors.
spec fn Run.fits(self, labels: [Label], ids: Chain) -> Bool {
  start = ids.rank(@first)
  0 <= start
    and @count >= 1
    and start + @count <= ids.ids.size
    and @high - @low > @count
    and (if ids.ids.get(start - 1) is some(id) { labels.get(id) == @low })
    and if ids.ids.get(start + @count) is some(id) { labels.get(id) == @high }
}
