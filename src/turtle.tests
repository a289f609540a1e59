// The signal in each tide, and then the one after the game.
fn signals(seed: Int) -> List<Signal> {
  var rng = random.new(seed)
  turtle = Turtle.new(edit rng)
  var shown: List<Signal> = [:rise]
  for tide in 1..=12 { shown.push(turtle.whim_at_end_of(tide).next_signal) }
  shown
}

test "the turtle never dives in the first three tides, twice running or after the game" (
  seed: u32,
) {
  shown = signals(seed)
  expect shown[..3].all(signal => signal == :rise)
  expect shown[12] == :rise
  for at in 1..shown.size { expect shown[at] == :rise or shown[at - 1] == :rise }
}

test "a game has two or three dives on average, and a quarter are deep" {
  shown = List.filled_by(1000, seed => signals(seed)).flat_map(game => game)
  expect 2200 < shown.count(signal => signal != :rise) < 2400
  expect 500 < shown.count(signal => signal == :deep_dive) < 650
}
