import ./course { exercises }
import ./ground { Feet }
import ./helpers { all_numbers, arranged, each_of, notation, reachable, tract_of }
import ./tract { Description }

// Returns a tract of deeds that are 10 ft wide and side by side.
fn row(count: Size) -> Tract {
  tract_of(100, 100, List.filled_by(count, deed => :from_west(Feet.units(1000 * deed), 10)))
}

test "a subdivision moves as one sale" {
  expect notation(arranged(row(4), "A BC D").after(:earlier, 2)) == "BC A D"
  expect notation(arranged(row(4), "A BC D").after(:later, 1)) == "A D BC"
  expect arranged(row(4), "D BC A").deeds_in_order() == [3, 1, 2, 0]
}

test "nesting merges two whole sales, and splitting cuts one beside the deed" {
  expect notation(arranged(row(4), "CD AB").after(:nest, 1)) == "ABCD"
  expect notation(arranged(row(4), "ABC D").after(:split, 2)) == "AB C D"
  expect notation(arranged(row(4), "ABC D").after(:split, each(0, 1))) == "A BC D"
}

test "a move that would do nothing is refused" {
  start = Arrangement.new(row(2))
  expect start.after(:earlier, 0) fails :already_first
  expect start.after(:later, 1) fails :already_last
  expect start.after(:nest, 0) fails :nothing_above(true)
  expect start.after(:split, each(0, 1)) fails :already_alone
  expect arranged(row(3), "A C B").after(:nest, 2) fails :not_neighbors
}

test "a hundredth of a foot on paper parts two deeds, though they overlap on the ground" {
  tract = tract_of(100, 90, [:from_west(0, 50), :from_east(0, 49.99)])
  expect Arrangement.new(tract).after(:nest, 1) fails :not_neighbors
}

test "a deed inside another nests with nobody, even where it shares a line" {
  inner: Feet = each(0, 10, 30)
  tract = tract_of(100, 100, [:from_west(0, 50), :from_west(inner, 20), :from_west(50, 50)])
  expect arranged(tract, each("A B C", "C B A", "B A C")).after(:nest, 1) fails :lies_inside(1, 0)
  expect arranged(tract, "B AC").after(:nest, each(0, 2)) fails :lies_inside(1, 0)
}

test "two deeds for the same ground each lie inside the other" {
  tract = tract_of(100, 90, [:from_west(0, 50), :all_but(0, 50), :from_east(0, 50)])
  expect arranged(tract, "A B C").after(:nest, 2) fails :lies_inside(1, 0)
  expect arranged(tract, "B A C").after(:nest, 2) fails :lies_inside(0, 1)
}

test "a subdivision that surrounds a deed splits from either side of it" {
  tract = tract_of(100, 100, [:from_west(0, 50), :from_west(10, 20), :from_west(50, 50)])
  expect notation(arranged(tract, "AC B").after(:split, each(0, 2))) == "A C B"
}

test "the moves reach every arrangement" {
  // A row of n deeds can be cut into k sales in (n - 1 choose k - 1) ways, each with k! orders.
  expect [1, 2, 3, 4, 5, 6].map(count => reachable(row(count)).size) == [1, 3, 11, 49, 261, 1631]
}

fn check_listing(tract: Tract) {
  expect Arrangement.all(tract).map(notation).sorted() == reachable(tract).map(notation).sorted()
}

test "each arrangement that the moves reach is listed once, and no other is" {
  check_listing(exercises[each(0..exercises.size)].tract)
}

type Skip = Int where 0 <= it <= 8
type Width = Int where 1 <= it <= 4

test "the listing allows for gaps on paper and inner deeds" (deeds: List<(Skip, Width)>) {
  descriptions: List<Description> = deeds.first_items(5)
    .sorted()
    .map(((skip, width)) => :from_west(Feet.units(skip), Feet.units(width)))
  check_listing(tract_of(1, 1, descriptions))
}

// Returns whether the deed's sale nests once it has been moved to the right place in the order.
fn nests_somewhere(arrangement: Arrangement, deed: DeedId) -> Bool {
  var moved = arrangement
  while moved.sale_of[deed] > 0 { moved = moved.after(:earlier, deed) }
  loop {
    moved = moved.after(:later, deed) catch _ { return false }
    if nests(moved, deed) { return true }
  }
}

fn nests(arrangement: Arrangement, deed: DeedId) -> Bool {
  _ = arrangement.after(:nest, deed) catch _ { return false }
  true
}

// A refusal's first sentence is its reason, and any other is advice.
fn check_advice(message: Str, arrangement: Arrangement, deed: DeedId) {
  (_, some(advice)) = message.cut_text(". ") else return
  match advice {
    "Select the one below, and nest that." => {
      below = arrangement.lots(arrangement.sale_of[deed] + 1)
      expect below.size > 0 and below.all(lot => nests(arrangement, lot))
    }
    "Move this sale below one." => expect nests_somewhere(arrangement, deed)
    else => panic("this test doesn't know how to follow {advice}")
  }
}

test "in every arrangement of every exercise, a refusal's advice works" {
  set_time_limit(120s)
  tract = each_of(all_numbers).tract
  for arrangement in reachable(tract) {
    for deed in 0..tract.deeds.size {
      for move in Move.all {
        _ = arrangement.after(move, deed) catch refusal {
          check_advice(refusal.message(tract), arrangement, deed)
        }
      }
    }
  }
}
