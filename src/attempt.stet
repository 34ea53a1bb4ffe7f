// The player's work on one exercise.
import ./arrangement { Arrangement, Move }
import ./exercise { Exercise }
import ./ground
import ./strip { DeedId }
import ./survey { Survey }

pub type Action = select_previous | select_next | move(Move) | undo | restart | hint

pub type Attempt {
  pub readonly exercise: Exercise,
  pub readonly arrangement: Arrangement,
  pub readonly selected: DeedId = 0,
  pub readonly notice: Text = "",         // what came of the last action
  pub readonly was_solved: Bool = false,  // This stays set while the player tries other orders.
  history: List<Arrangement> = [],
  next_hint: Size = 0,
}
  claim @arrangement.is_for(@exercise.tract)
  claim every earlier in @history { earlier.is_for(@exercise.tract) }

pub fn Attempt.new(exercise: Exercise) -> Attempt {
  Attempt { exercise, arrangement: Arrangement.new(exercise.tract) }
}

pub fn Attempt.survey(self) -> Survey { survey.lay_out(@exercise.tract, @arrangement) }

pub fn Attempt.is_solved(self) -> Bool { @exercise.is_solved_by(@arrangement) }

pub fn Attempt.apply(edit self, action: Action) {
  @notice = ""
  match action {
    :select_previous => @move_selection(-1)
    :select_next => @move_selection(1)
    :move(move) => @rearrange(@arrangement.after(move, @selected)) catch refusal {
      @notice = refusal.message(@exercise.tract)
    }
    :undo => @undo()
    :restart => @rearrange(Arrangement.new(@exercise.tract))
    :hint => @give_hint()
  }
}

// The selection wraps around at each end of the list.
fn Attempt.move_selection(edit self, rows: Int) {
  deeds = @arrangement.deeds_in_order()
  row = deeds.find(@selected) else panic("every deed is in some sale")
  @selected = deeds[(row + rows).floor_mod(deeds.size)]
}

fn Attempt.rearrange(edit self, next: Arrangement) {
  proved require next.is_for(@exercise.tract)

  if next != @arrangement { @history.push(@arrangement) }
  @adopt(next)
}

fn Attempt.undo(edit self) {
  if @history.pop() is some(previous) {
    @adopt(previous)
  } else {
    @notice = "There's nothing to undo."
  }
}

// Switches to an arrangement, and reports who gained and who lost by it.
fn Attempt.adopt(edit self, next: Arrangement) {
  proved require next.is_for(@exercise.tract)

  before = @survey().strip
  @arrangement = next
  after = @survey().strip
  if @is_solved() { @was_solved = true }

  var changes = List<Text>()
  for id, deed in @exercise.tract.deeds {
    change = after.width_held(id) - before.width_held(id)
    if change != 0 { changes.push("{deed.buyer} {ground.with_sign(change)}") }
  }

  @notice = if changes.is_empty() {
    "Nobody gained or lost by that."
  } else {
    "Shifted: {changes.join(", ")}"
  }
}

fn Attempt.give_hint(edit self) {
  hints = @exercise.hints
  @notice = "Hint {@next_hint + 1} of {hints.size}: {hints[@next_hint]}"
  @next_hint = (@next_hint + 1) % hints.size
}
