import ./catalog { Number }
import ./helpers { notation }

fn attempt_after(number: Number, actions: [Action]) -> Attempt {
  var attempt = Attempt.new(catalog.exercise_for(number))
  for action in actions { attempt.apply(action) }
  attempt
}

test "a move reports who gained and lost, and a refused one says why" {
  expect attempt_after(1, [:move(:later)]).notice == "Shifted: Ames -11.60, Bell +11.60"
  expect attempt_after(1, [:move(:earlier)]).notice == "That sale is already the earliest."
  expect attempt_after(4, [:move(:later)]).notice == "Nobody gained or lost by that."
}

test "Burke and Chase nest, since the gap between them appears only on measuring" {
  attempt = attempt_after(8, [:select_next, :select_next, :move(:nest)])
  expect notation(attempt.arrangement) == "A BC D E"
}

test "the selection stays with its deed, and steps through the deeds as they're listed" {
  expect attempt_after(2, [:move(:later)]).selected == 0
  expect attempt_after(2, [:move(:later), :select_next]).selected == 2
  expect attempt_after(2, [:select_previous]).selected == 2
}

test "undoing a solution keeps the credit for it" {
  attempt = attempt_after(1, [:move(:later), :undo])
  expect attempt.was_solved and not attempt.is_solved()
  expect attempt_after(1, [:undo]).notice == "There's nothing to undo."
}

test "a restart can be undone" {
  expect notation(attempt_after(2, [:move(:later), :restart]).arrangement) == "A B C"
  expect notation(attempt_after(2, [:move(:later), :restart, :restart, :undo]).arrangement)
    == "B A C"
}

test "hints come in turn, and then start again" {
  expect attempt_after(1, [:hint, :hint]).notice.starts_with("Hint 2 of 2: Select Bell")
  expect attempt_after(1, [:hint, :hint, :hint]).notice.starts_with("Hint 1 of 2")
}

test "undo leads back to the start after any actions" (actions: List<Action>) {
  var attempt = attempt_after(10, actions)
  for _ in actions { attempt.apply(:undo) }
  expect notation(attempt.arrangement) == "A B C D E F"
}
