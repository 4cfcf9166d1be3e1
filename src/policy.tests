const geometry = Geometry { cylinders: 10_000, blocks_per_cylinder: 1_000 }

// The forecast for a read of cylinder 0.
fn half_with(queue_length: Size, head: Cylinder, is_up_to_date: Bool = true) -> Forecast {
  cost = predicted_cost(geometry, queue_length, 0, head, 0)
  Forecast { is_up_to_date, queue_length, head, cost }
}

test "the cost is a typical request for each one in the queue, and then the seek" {
  expect predicted_cost(geometry, 0, 0, 7, 7) == 0
  expect predicted_cost(geometry, 2, 0, 2_500, 0) == 2 * 9_195 + 5_500
}

test "the queue's further blocks cost their part of a turn, rounded down" {
  expect predicted_cost(geometry, 1, 899, 7, 7) == 9_195 + 5_394
  expect predicted_cost(Geometry { ..geometry, blocks_per_cylinder: 7 }, 2, 6, 7, 7)
    == 2 * 9_195 + 5_142
}

test "the predictive policy weighs the queue against the seek" {
  turn = each(Half.all)
  expect Policy.predictive.choose(turn, half_with(0, 500), half_with(0, 20)) == :b
  expect Policy.predictive.choose(turn, half_with(0, 2_500), half_with(1, 0)) == :a
  expect Policy.predictive.choose(turn, half_with(0, 9_999), half_with(1, 0)) == :b
  expect Policy.predictive.choose(turn, half_with(3, 40), half_with(3, 40)) == turn
}

test "the alternating policy ignores the cost" {
  expect Policy.alternating.choose(:a, half_with(50, 9_999), half_with(0, 0)) == :a
}

test "no policy reads from a half that's behind" {
  policy = each(Policy.all)
  behind = half_with(1, 0, is_up_to_date: false)
  expect policy.choose(:a, behind, half_with(50, 9_999)) == :b
  expect policy.choose(:a, behind, behind) is none
}
