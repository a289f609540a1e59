// A fixed shell for tests.
import ./market { Market, Player, Reckoning, Signal, Whim }
import ./shell { Heights, Plate }

// B2 C2 D2 E2 have height 4, C3 D1 D3 E3 F2 have 3, B1 B3 C1 C4 F1 F3 have 2 and the rest have 1.
const heights: Heights = [1, 1, 2, 4, 2, 2, 4, 3, 2, 3, 4, 3, 1, 4, 3, 1, 2, 3, 2, 1, 1]

pub fn opening_market() -> Market { Market(heights) }

pub fn at(name: Str) -> Plate { shell.plate_named(name) else panic("no such plate") }

pub fn names(plates: [Plate]) -> Text { plates.map(plate => shell.name_of(plate)).join(" ") }

pub fn pass(edit market: Market) {
  _ = market.end_turn(Whim { goes_deeper: false, next_signal: :rise })
}

pub fn finish_tide(
  edit market: Market,
  next_signal: Signal = :rise,
  goes_deeper: Bool = false,
) -> Reckoning {
  loop {
    if market.end_turn(Whim { goes_deeper, next_signal }) is some(reckoning) { return reckoning }
  }
}

// Whether this is one of the game's last two turns, in which prices are dropped.
pub fn is_closing_turn(tide: Int, player: Player) -> Bool { tide == 12 and player is :moss | :vera }

// The start of tide 7, with every plate on sale and Vera to move.
pub fn risen_market(signal: Signal) -> Market {
  var market = opening_market()
  for _ in 0..5 { _ = finish_tide(edit market) }
  _ = finish_tide(edit market, signal)
  market
}
