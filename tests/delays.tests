// Pools whose throughput follows the worker count late.
import ./pools { hill, run, starting_at }

test "a pool whose jobs finish one interval late isn't worn down" {
  var climber = starting_at(30), earlier = 30
  history = run(edit climber, 10_000, (_, workers) => hill(40, replace(edit earlier, workers)))
  expect climber.center == 30
  expect history.all(advice => advice.reason is :measuring | :lost_in_noise)
}
