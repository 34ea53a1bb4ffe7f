// How the course's exercises and the practice tracts are numbered.
import ./course { exercises }
import ./exercise { Exercise }
import ./practice

pub const first_tract = 100
pub const last_tract = 399

pub type Number = Int where 1 <= it <= 10 or first_tract <= it <= last_tract

expect exercises.size == 10

pub fn is_practice(number: Number) -> Bool { number >= first_tract }

pub fn exercise_for(number: Number) -> Exercise {
  if is_practice(number) { practice.exercise_for(number) } else { exercises[number - 1] }
}

// Returns the first number and the size of a series, which is the course or one level of practice.
fn series_bounds(number: Number) -> (Number, Size) {
  if is_practice(number) { (number - number % 100, 100) } else { (1, 10) }
}

pub fn series_of(number: Number) -> List<Number> {
  (first, size) = series_bounds(number)
  List.filled_by(size, index => first + index)
}

// Goes forward or back within a series, and wraps around at each end of it.
pub fn stepped(number: Number, step: Int) -> Number {
  claim result / 100 == number / 100
  claim (number + step - result) % (if number < 100 { 10 } else { 100 }) == 0

  (first, size) = series_bounds(number)
  first + (number - first + step).floor_mod(size)
}

test stepped {
  10, 1   => 1
  1, -1   => 10
  199, 1  => 100
  246, 1  => 247
  300, -1 => 399
}
