// The player's work on one exercise.
import ./arrangement { Arrangement, Move }
import ./exercise { Exercise }
import ./ground
import ./strip { DeedId }
import ./survey { Survey }

pub type Action = select_previous | select_next | move(Move) | undo | restart | hint

pub type Attempt {
  pub readonly exercise: Exercise,
  pub readonly arrangement: Arrangement,
  pub readonly selected: DeedId = 0,
  pub readonly notice: Text = "",         // what came of the last action
  pub readonly was_solved: Bool = false,  // This stays set while the player tries other orders.
  history: List<Arrangement> = [],
  next_hint: Size = 0,
}
  claim @arrangement.is_for(@exercise.tract)
  claim every earlier in @history { earlier.is_for(@exercise.tract) }

// It has the opening arrangement, nothing to undo and no check mark.
pub spec fn Attempt.is_fresh(self) -> Bool {
  @history.is_empty()
    and not @was_solved
    and every deed, sale in @arrangement.sale_of { sale == deed }
}

pub fn Attempt.new(exercise: Exercise) -> Attempt {
  claim result.exercise == exercise and result.is_fresh()

  Attempt { exercise, arrangement: Arrangement.new(exercise.tract) }
}

pub fn Attempt.survey(self) -> Survey { survey.lay_out(@exercise.tract, @arrangement) }

pub fn Attempt.is_solved(self) -> Bool {
  claim result == every marker in @exercise.markers { @survey().strip.is_boundary(marker.station) }

  @exercise.is_solved_by(@arrangement)
}

pub fn Attempt.apply(edit self, action: Action) {
  claim @exercise == old @exercise

  // A move does just what the arrangement's rules say, and a refused one changes nothing.
  claim if action is :move(move) {
    @selected == old @selected
      and if (old @arrangement).after(move, @selected) returns next {
        @arrangement == next
      } else {
        @arrangement == old @arrangement
      }
  }

  claim if action is :restart { @arrangement == Arrangement.new(@exercise.tract) }
  claim if action is :select_previous | :select_next | :hint { @arrangement == old @arrangement }

  // Each change can be undone, and undo takes back exactly the latest.
  claim if action is not :undo {
    @history
      == if @arrangement == old @arrangement {
        old @history
      } else {
        old @history + [old @arrangement]
      }
  }

  claim if action is :undo {
    @history + [@arrangement]
      == if (old @history).is_empty() { [old @arrangement] } else { old @history }
  }

  // Reaching a solution earns the check mark. Nothing else does, and nothing takes it away.
  claim if old @was_solved or (@arrangement != old @arrangement and @is_solved()) { @was_solved }
  claim if @was_solved { old @was_solved or @is_solved() }

  @notice = ""
  match action {
    :select_previous => @move_selection(-1)
    :select_next => @move_selection(1)
    :move(move) => @rearrange(@arrangement.after(move, @selected)) catch refusal {
      @notice = refusal.message(@exercise.tract)
    }
    :undo => @undo()
    :restart => @rearrange(Arrangement.new(@exercise.tract))
    :hint => @give_hint()
  }
}

// The selection wraps around at each end of the list.
fn Attempt.move_selection(edit self, rows: Int) {
  deeds = @arrangement.deeds_in_order()
  row = deeds.find(@selected) else panic("every deed is in some sale")
  @selected = deeds[(row + rows).floor_mod(deeds.size)]
}

fn Attempt.rearrange(edit self, next: Arrangement) {
  proved require next.is_for(@exercise.tract)

  if next != @arrangement { @history.push(@arrangement) }
  @adopt(next)
}

fn Attempt.undo(edit self) {
  if @history.pop() is some(previous) {
    @adopt(previous)
  } else {
    @notice = "There's nothing to undo."
  }
}

// Switches to an arrangement, and reports who gained and who lost by it.
fn Attempt.adopt(edit self, next: Arrangement) {
  proved require next.is_for(@exercise.tract)

  before = @survey().strip
  @arrangement = next
  after = @survey().strip
  if @is_solved() { @was_solved = true }

  var changes = List<Text>()
  for id, deed in @exercise.tract.deeds {
    change = after.width_held(id) - before.width_held(id)
    if change != 0 { changes.push("{deed.buyer} {ground.with_sign(change)}") }
  }

  @notice = if changes.is_empty() {
    "Nobody gained or lost by that."
  } else {
    "Shifted: {changes.join(", ")}"
  }
}

fn Attempt.give_hint(edit self) {
  hints = @exercise.hints
  @notice = "Hint {@next_hint + 1} of {hints.size}: {hints[@next_hint]}"
  @next_hint = (@next_hint + 1) % hints.size
}
