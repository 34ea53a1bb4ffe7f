// The program's state, which knows nothing about the screen.
import ./attempt { Action, Attempt }
import ./catalog { Number }
import ./prompt { Entry }

pub type Page =
  | rules
  | board
  | arithmetic
  | prompt(Entry)  // the board, while it asks which number to go to

pub type App {
  pub page: Page = :rules,
  pub readonly current: Number = 1,
  prompt_refusal: Text? = none,    // until the next action or change of exercise
  attempts: Map<Number, Attempt>,  // those that have been opened
}
  claim @attempts.has(@current)

pub fn App.new() -> App {
  claim every _, attempt in result.attempts { attempt.is_fresh() }

  App { attempts: Map.of_pairs([(1, Attempt.new(catalog.exercise_for(1)))]) }
}

pub fn App.attempt(self) -> read Attempt { @attempts[@current] }

pub fn App.has_check_mark(self, number: Number) -> Bool {
  @attempts.get(number) is some(attempt) and attempt.was_solved
}

// Returns what came of the last thing that the player did. The prompt's refusal covers the
// attempt's notice and doesn't overwrite it, so that a hint is still there when the player comes
// back.
pub fn App.notice(self) -> Text { @prompt_refusal else @attempt().notice }

// A claim can't call a method that edits, so it calls this.
fn applied(take attempt: Attempt, action: Action) -> Attempt {
  attempt.apply(action)
  attempt
}

pub fn App.apply(edit self, action: Action) {
  // The action reaches the attempt that's shown, and no other.
  claim @attempt() == applied((old self).attempt(), action)
  claim @current == old @current
  claim every other: Number {
    other == @current or @attempts.get(other) == (old @attempts).get(other)
  }

  @prompt_refusal = none
  @attempts[@current].apply(action)
}

pub fn App.open(edit self, number: Number) {
  claim @current == number and @is_opened_from(old self)

  if not @attempts.has(number) {
    @attempts[number] = Attempt.new(catalog.exercise_for(number))
  }

  @current = number
  @prompt_refusal = none
}

// All of the player's work is kept, and an exercise that's shown for the first time is fresh.
spec fn App.is_opened_from(self, before: App) -> Bool {
  every number: Number {
    if number == @current and not before.attempts.has(number) {
      @attempts.get(number) is some(attempt) and attempt.is_fresh()
    } else {
      @attempts.get(number) == before.attempts.get(number)
    }
  }
}

pub fn App.change_exercise(edit self, step: Int) {
  claim @current == catalog.stepped(old @current, step) and @is_opened_from(old self)

  @open(catalog.stepped(@current, step))
}

// Closes the prompt, and goes where its entry leads.
pub fn App.submit(edit self, typed: Int?) {
  claim @page is :board and @is_opened_from(old self)
  claim @current == match typed {
    none => (old self).lowest_unsolved_tract()
    some(number) if 1 <= number <= 10 or 100 <= number <= 399 => number
    else => old @current
  }

  @page = :board
  match prompt.destination(typed) {
    :lowest_unsolved_tract => @open(@lowest_unsolved_tract())
    :numbered(number) => @open(number)
    :nowhere(refusal) => @prompt_refusal = refusal
  }
}

fn App.lowest_unsolved_tract(self) -> Number {
  claim result >= 100 and every lower in 100..result { @has_check_mark(lower) }
  claim if @has_check_mark(result) {
    result == 100 and every number in 100..400 { @has_check_mark(number) }
  }

  for number in catalog.first_tract..=catalog.last_tract {
    if not @has_check_mark(number) { return number }
  }

  catalog.first_tract
}
