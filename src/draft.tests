import ./helpers { reachable }
import ./vetting

const shapes: List<(Size, Size)> = [(3, 0), (4, 0), (4, 1), (5, 1), (5, 2), (6, 2)]

test "a draft can be solved with the subdivisions that were asked for" (seed: Int, shape: u8) {
  (deed_count, subdivisions) = shapes[shape % shapes.size]
  var rng = random.new(seed)
  Draft { tract, markers } = draw(edit rng, deed_count, subdivisions)
  expect tract.deeds.size == deed_count and markers.size > 0
  expect reachable(tract).any(history => {
    history.subdivision_count() == subdivisions and exercise.is_solution(tract, markers, history)
  })
}

test "enough drafts pass vetting that a search ends soon" {
  (deed_count, subdivisions) = shapes[each(0..shapes.size)]
  var rng = random.new(1), passed = 0
  for _ in 0..40 {
    Draft { tract, markers } = draw(edit rng, deed_count, subdivisions)
    _ = vetting.vet(tract, markers, subdivisions) catch _ { continue }
    passed += 1
  }

  expect passed >= 4
}
