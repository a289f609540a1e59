// What many tests share: a fixed shell, ways to pass turns, a careful player and wild games.
import random
import ./market { Action, Market, Player, Price, Reckoning, Signal, Verb, Whim }
import ./rivals { Temperament }
import ./shell { Heights, Plate }
import ./valuation { Outlook }

// B2 C2 D2 E2 have height 4, C3 D1 D3 E3 F2 have 3, B1 B3 C1 C4 F1 F3 have 2 and the rest have 1.
const heights: Heights = [1, 1, 2, 4, 2, 2, 4, 3, 2, 3, 4, 3, 1, 4, 3, 1, 2, 3, 2, 1, 1]

pub fn opening_market() -> Market { Market(heights) }

pub fn at(name: Str) -> Plate { shell.plate_named(name) else panic("no such plate") }

pub fn names(plates: [Plate]) -> Text { plates.map(plate => shell.name_of(plate)).join(" ") }

pub fn pass(edit market: Market) {
  _ = market.end_turn(Whim { goes_deeper: false, next_signal: :rise })
}

pub fn wait_for(edit market: Market, player: Player) {
  while market.mover() != player { pass(edit market) }
}

pub fn finish_tide(
  edit market: Market,
  next_signal: Signal = :rise,
  goes_deeper: Bool = false,
) -> Reckoning {
  loop {
    if market.end_turn(Whim { goes_deeper, next_signal }) is some(reckoning) { return reckoning }
  }
}

// Whether this is one of the game's last two turns, in which prices are dropped.
pub fn is_closing_turn(tide: Int, player: Player) -> Bool { tide == 12 and player is :moss | :vera }

// The start of tide 7, with every plate on sale and Vera to move.
pub fn risen_market(signal: Signal) -> Market {
  var market = opening_market()
  for _ in 0..5 { _ = finish_tide(edit market) }
  _ = finish_tide(edit market, signal)
  market
}

// The turn of a careful player, who thinks like a rival but has no bias.
pub fn careful_plan(market: Market) -> List<Action> {
  Temperament { outlook: Outlook {}, margin_percent: 25, asking_percent: 65 }.plan(market)
}

// Returns the market as each turn begins, in a game where everyone plays wildly. That reaches
// positions that sensible play doesn't, such as free lots and deep debts all round.
fn wild_game(seed: Int) -> List<Market> {
  var rng = random.new(seed), positions = List<Market>()
  var market = Market(shell.random_heights(edit rng))
  top_price = [3, 15, 60, 9999][rng.below(4)]
  while not market.is_over() {
    positions.push(market)
    for _ in 0..rng.below(12) {
      verb = Verb.all[rng.below(3)]
      plate = shell.plates[rng.below(shell.plate_count)]
      market.act(Action { verb, plate, price: Price(rng.between(0, top_price)) }) catch _ {}
    }

    may_dive = market.tide() >= 3
    next_signal: Signal = if may_dive { Signal.all[rng.below(3)] } else { :rise }
    _ = market.end_turn(Whim { goes_deeper: rng.chance(0.5), next_signal })
  }

  positions
}

pub fn players_wild_turns(seed: Int) -> List<Market> {
  wild_game(seed).filter(market => market.mover() == :you)
}

pub fn rivals_wild_turns(seed: Int) -> List<Market> {
  wild_game(seed).filter(market => market.mover() != :you)
}

pub fn is_near_half(outcomes: [Bool]) -> Bool {
  45 * outcomes.size < 100 * outcomes.count(outcome => outcome) < 55 * outcomes.size
}
