import ./helpers { is_near_half }

pub data Dive { tide: Int, signal: Signal, goes_deeper: Bool }

// A dive is in two whims: the one before its tide has the signal, and the one that ends its tide
// has the depth.
pub fn dives_of(turtle: Turtle) -> List<Dive> {
  var dives = List<Dive>(), signal = Signal.rise
  for tide in 1..=12 {
    whim = turtle.whim_at_end_of(tide)
    if signal != :rise {
      dives.push(Dive { tide, signal, goes_deeper: whim.goes_deeper })
    }

    signal = whim.next_signal
  }

  dives
}

fn turtle_from(seed: Int) -> Turtle {
  var rng = random.new(seed)
  Turtle.new(edit rng)
}

// All the dives of this many turtles.
pub fn sample_dives(turtle_count: Size) -> List<Dive> {
  List.filled_by(turtle_count, seed => turtle_from(seed)).flat_map(turtle => dives_of(turtle))
}

test "the turtle never dives in the first three tides, twice running or after the game" (
  seed: u32,
) {
  turtle = turtle_from(seed)
  dives = dives_of(turtle)
  expect dives.all(dive => dive.tide > 3)
  for at in 1..dives.size { expect dives[at].tide > dives[at - 1].tide + 1 }
  expect turtle.whim_at_end_of(12).next_signal == :rise
}

test "a game has two or three dives on average, and a quarter are deep" {
  dives = sample_dives(1000)
  expect 2200 < dives.size < 2400
  expect 500 < dives.count(dive => dive.signal == :deep_dive) < 650
}

test "how deep one dive went is no clue to the next" {
  var repeats = List<Bool>()
  for seed in 0..3000 {
    dives = dives_of(turtle_from(seed))
    for at in 1..dives.size {
      repeats.push(dives[at].goes_deeper == dives[at - 1].goes_deeper)
    }
  }

  expect is_near_half(repeats)
}
