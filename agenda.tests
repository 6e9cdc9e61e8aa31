fn forward(id: Id) -> Task { Task { id, direction: :forward } }

fn overdrawn(entries: Size) -> Agenda {
  var agenda = Agenda()
  agenda.add_entry(entries - 1)
  expect agenda.pays_to_go_on(short_job, :after_merge)
  expect not agenda.pays_to_go_on(short_job, :after_merge)
  agenda
}

fn drain(edit agenda: Agenda) -> List<(Id, Reason)> {
  var popped = List<(Id, Reason)>()
  while not agenda.is_empty() {
    if agenda.pop() is some((task, reason)) { popped.push((task.id, reason)) }
  }

  popped
}

test "all that an entry blocked will search again, but only a few at once if it's overdrawn" {
  var agenda = overdrawn(41)
  for id in 1..=40 { agenda.block(forward(id), 0) }
  agenda.remove_entry(0)
  expect every id in 1..=40 { agenda.is_due(id) }

  popped = drain(edit agenda)
  expect popped.map(each => each.0).sorted() == List.filled_by(40, at => at + 1)
  expect popped.count(each => each.1 == :after_merge) == short_job
}

test "a postponed search is urgent once the allowance has recovered" {
  var agenda = overdrawn(1)
  agenda.postpone(forward(0))
  expect not agenda.has_urgent()
  agenda.earn_for_step(:new_entry)
  expect agenda.has_urgent() and drain(edit agenda) == [(0, :catching_up)]
}

test "an entry that gets the id of one that merged doesn't get its turn" {
  var agenda = overdrawn(2)
  for id in [0, 1] { agenda.postpone(forward(id)) }
  agenda.remove_entry(0)
  agenda.postpone(forward(0))
  expect drain(edit agenda) == [(1, :last_resort), (0, :last_resort)]
}

test "it remembers that it has postponed a search, even once that has been made" {
  var agenda = overdrawn(1)
  expect not agenda.has_ever_postponed
  agenda.postpone(forward(0))
  expect drain(edit agenda) == [(0, :last_resort)]
  expect agenda.has_ever_postponed and agenda.turns_left.is_empty()
}
