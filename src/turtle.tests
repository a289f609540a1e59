// The signal in each tide, and then the one after the game.
fn signals(seed: Int) -> List<Signal> {
  var rng = random.new(seed)
  turtle = Turtle.new(edit rng)
  var shown: List<Signal> = [:rise]
  for tide in 1..=12 { shown.push(turtle.whim_at_end_of(tide).next_signal) }
  shown
}

test "the turtle never dives in the first three tides, twice running or after the game" (
  seed: u32,
) {
  shown = signals(seed)
  expect shown[..3].all(signal => signal == :rise)
  expect shown[12] == :rise
  for at in 1..shown.size { expect shown[at] == :rise or shown[at - 1] == :rise }
}

test "a game has two or three dives on average, and a quarter are deep" {
  shown = List.filled_by(1000, seed => signals(seed)).flat_map(game => game)
  expect 2200 < shown.count(signal => signal != :rise) < 2400
  expect 500 < shown.count(signal => signal == :deep_dive) < 650
}

test "how deep one dive went is no clue to the next" {
  var repeats = List<Bool>()
  for seed in 0..3000 {
    var rng = random.new(seed), depths = List<Bool>()
    turtle = Turtle.new(edit rng)
    for tide in 2..=12 {
      if turtle.whim_at_end_of(tide - 1).next_signal != :rise {
        depths.push(turtle.whim_at_end_of(tide).goes_deeper)
      }
    }

    for at in 1..depths.size { repeats.push(depths[at] == depths[at - 1]) }
  }

  expect 45 * repeats.size < 100 * repeats.count(is_same => is_same) < 55 * repeats.size
}
