import ./helpers { arranged, notation, reachable }

test "a subdivision moves as one sale" {
  expect notation(arranged("A BC D").after(:earlier, 2)) == "BC A D"
  expect notation(arranged("A BC D").after(:later, 1)) == "A D BC"
  expect arranged("D BC A").deeds_in_order() == [3, 1, 2, 0]
}

test "nesting merges two whole sales, and taking out frees one deed" {
  expect notation(arranged("AD BC").after(:nest, 2)) == "ABCD"
  expect notation(arranged("ABC D").after(:take_out, 1)) == "AC B D"
}

test "a move that would do nothing is refused" {
  start = Arrangement.new(2)
  expect start.after(:earlier, 0) fails :already_first
  expect start.after(:later, 1) fails :already_last
  expect start.after(:nest, 0) fails :nothing_above
  expect start.after(:take_out, 1) fails :already_alone
}

test "the moves reach every arrangement" {
  // These are the ordered Bell numbers, which count the ways to rank things when ties are allowed.
  expect [1, 2, 3, 4, 5, 6].map(count => reachable(count).size) == [1, 3, 13, 75, 541, 4683]
}
