// The program's state, which knows nothing about the screen.
import ./attempt { Action, Attempt }
import ./course { exercises }

pub type Page = rules | board | arithmetic

pub type App {
  pub page: Page = :rules,
  pub readonly attempts: List<Attempt>,
  pub readonly current: Size = 0,
}
  claim @current < @attempts.size

pub fn App.new() -> App {
  App { attempts: exercises.map(exercise => Attempt.new(exercise)) }
}

pub fn App.attempt(self) -> read Attempt { @attempts[@current] }

pub fn App.apply(edit self, action: Action) {
  claim @current == old @current
  claim @attempts.without(@current) == (old @attempts).without(@current)

  @attempts[@current].apply(action)
}

// Goes forward or back by this many exercises, and wraps around at each end of the course.
pub fn App.change_exercise(edit self, step: Int) {
  claim @attempts == old @attempts

  @current = (@current + step).floor_mod(@attempts.size)
}
