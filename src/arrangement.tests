import ./helpers { arranged, notation, reachable }

test "a subdivision moves as one sale" {
  expect notation(arranged("A BC D").after(:earlier, 2)) == "BC A D"
  expect notation(arranged("A BC D").after(:later, 1)) == "A D BC"
  expect arranged("D BC A").deeds_in_order() == [3, 1, 2, 0]
}

test "nesting merges two whole sales, and splitting cuts one beside the deed" {
  expect notation(arranged("CD AB").after(:nest, 1)) == "ABCD"
  expect notation(arranged("ABC D").after(:split, 2)) == "AB C D"
  expect notation(arranged("ABC D").after(:split, each(0, 1))) == "A BC D"
}

test "a move that would do nothing is refused" {
  start = Arrangement.new(2)
  expect start.after(:earlier, 0) fails :already_first
  expect start.after(:later, 1) fails :already_last
  expect start.after(:nest, 0) fails :nothing_above
  expect start.after(:split, each(0, 1)) fails :already_alone
  expect arranged("A C B").after(:nest, 2) fails :not_neighbors
}

test "the moves reach every arrangement" {
  // A row of n deeds can be cut into k sales in (n - 1 choose k - 1) ways, each with k! orders.
  expect [1, 2, 3, 4, 5, 6].map(count => reachable(count).size) == [1, 3, 11, 49, 261, 1631]
}
