// Compacts the edit log of a drawing, while a second device has only synced part of it.
import compaction { Rules, compact }

data Edit { shape: Text, change: Change }
type Change = move(Int) | paint(Text) | flip

fn cancels(earlier: Edit, later: Edit) -> Bool {
  earlier.shape == later.shape and match (earlier.change, later.change) {
    (:move(there), :move(back)) => there.checked_add(back) == 0
    (:flip, :flip) => true
    else => false
  }
}

fn combine(earlier: Edit, later: Edit) -> Edit? {
  if earlier.shape != later.shape { return none }
  match (earlier.change, later.change) {
    (:move(first), :move(second)) => Edit { ..later, change: :move(try first.checked_add(second)) }
    (:paint(_), :paint(_)) => later  // The last coat absorbs the one beneath it.
    else => none
  }
}

// A flip mirrors a shape across the page, so it can't trade places with a move of that shape.
fn commutes(earlier: Edit, later: Edit) -> Bool {
  earlier.shape != later.shape or (earlier.change is :paint(_)) != (later.change is :paint(_))
}

fn main() {
  log: List<Edit> = [
    Edit { shape: "sun", change: :move(3) },
    Edit { shape: "boat", change: :paint("red") },
    Edit { shape: "sun", change: :move(4) },
    Edit { shape: "boat", change: :flip },
    Edit { shape: "boat", change: :paint("blue") },
    Edit { shape: "sun", change: :move(-7) },
    Edit { shape: "boat", change: :paint("green") },
    Edit { shape: "boat", change: :flip },
  ]

  synced = 3  // The tablet has replayed this many edits.
  compacted = compact(log, [synced], Rules { cancels, combine, commutes })

  for at, entry in compacted.log {
    Console.print("{entry.shape} {entry.change} replaces {compacted.replaces[at]}")
  }

  Console.print("canceled: {compacted.canceled}")
  Console.print("the tablet resumes at {compacted.positions[synced]}, and not at {synced}")
}
