// The program's state, which knows nothing about the screen.
import ./attempt { Action, Attempt }
import ./course { exercises }

pub type Page = rules | board | arithmetic

pub type App {
  pub page: Page = :rules,
  pub readonly attempts: List<Attempt>,
  pub readonly current: Size = 0,
}
  claim @current < @attempts.size

pub fn App.new() -> App {
  claim every attempt in result.attempts { attempt.is_fresh() }

  App { attempts: exercises.map(exercise => Attempt.new(exercise)) }
}

pub fn App.attempt(self) -> read Attempt { @attempts[@current] }

// A claim can't call a method that edits, so it calls this.
fn applied(take attempt: Attempt, action: Action) -> Attempt {
  attempt.apply(action)
  attempt
}

pub fn App.apply(edit self, action: Action) {
  // The action reaches the attempt that's shown, and no other.
  claim @attempt() == applied((old self).attempt(), action)
  claim @current == old @current
  claim @attempts.without(@current) == (old @attempts).without(@current)

  @attempts[@current].apply(action)
}

// Goes forward or back by this many exercises, and wraps around at each end of the course.
pub fn App.change_exercise(edit self, step: Int) {
  claim @attempts == old @attempts
  claim (old @current + step - @current) % @attempts.size == 0

  @current = (@current + step).floor_mod(@attempts.size)
}
