// The rules of the prompt that asks which exercise or practice tract to go to.
import ./catalog { Number }

const max_digits = 3

// What the player has entered so far.
pub type Entry { digits: Text }

pub Entry is Shown {
  fn text(self) -> Text { @digits.pad_end(max_digits, '_') }
}

pub fn Entry.new() -> Entry { Entry { digits: "" } }

// Returns none if the entry is empty.
pub fn Entry.number(self) -> Int? { @digits.to_int() }

// Adds the digits in what was typed or pasted. A leading zero stays only until the next digit, so
// zeros alone are 0 and not an empty entry.
pub fn Entry.with_digits(self, input: Str) -> Entry {
  var digits = @digits
  for byte in input.bytes {
    if not byte.is_digit() { continue }
    if digits == "0" { digits.clear() }
    if digits.size < max_digits { digits.push(byte) }
  }

  Entry { digits }
}

pub fn Entry.without_last_digit(self) -> Entry {
  var digits = @digits
  _ = digits.pop()
  Entry { digits }
}

pub type Destination = lowest_unsolved_tract | numbered(Number) | nowhere(refusal: Text)

// Returns where Enter leads, given the entry's number.
pub fn destination(typed: Int?) -> Destination {
  number = typed else return :lowest_unsolved_tract
  if Number.of(number) is some(known) { return :numbered(known) }
  :nowhere("No such number. Exercises are 1 to 10, and practice tracts are 100 to 399.")
}
