// The game's only secret: what the turtle is going to do. Nothing that a player does affects it.
import random
import ./market { Signal, Whim, first_dive_tide, tide_count }

pub type Turtle { whims: List<Whim> } where whims.size == tide_count

pub fn Turtle.new(edit rng: random.Rng) -> Turtle {
  var whims = List<Whim>(), signal = Signal.rise
  for tide in 1..=tide_count {
    signal = draw_signal(edit rng, tide + 1, signal)
    whims.push(Whim { goes_deeper: rng.below(2) == 0, next_signal: signal })
  }

  Turtle { whims }
}

fn draw_signal(edit rng: random.Rng, tide: Int, previous: Signal) -> Signal {
  may_dive = first_dive_tide <= tide <= tide_count and previous == :rise
  if not may_dive or rng.below(3) != 0 { return :rise }
  if rng.below(4) == 0 { :deep_dive } else { :shallow_dive }
}

pub fn Turtle.whim_at_end_of(self, tide: Int) -> Whim {
  require 1 <= tide <= tide_count

  @whims[tide - 1]
}
