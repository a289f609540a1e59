import ./helpers { careful_plan, is_closing_turn, is_near_half }
import ./market { Lot, Player, Reckoning, Sale, Signal }
import ./shell { Heights, Plate }
import ./turtle { dives_of }

data Deed { owner: Player, price: Int, times_built: Int }

// An onlooker, who keeps their own books from what's announced, by the rules in NOTES.md.
type Auditor {
  heights: Heights,
  coins: [Int; 4] = [60; 4],
  deeds: Map<Plate, Deed> = Map(),
  sales: List<Sale> = [],
  tide: Int = 1,
  is_warned: Bool = false,
}

fn Auditor.hear(edit self, event: Event) {
  match event {
    :acted(move) => @hear_move(move)
    :tide_ended(reckoning) => @hear_reckoning(reckoning)
    :tide_began(_, signal) => {
      @tide += 1
      @is_warned = signal != :rise
    }
  }
}

fn Auditor.hear_reckoning(edit self, reckoning: Reckoning) {
  var posted = [0; 4], rents = [0; 4]
  for _, deed in @deeds { posted[Int(deed.owner)] += deed.price }
  for (plate, _) in reckoning.washed {
    expect @is_warned
    expect @deeds.swap_remove(plate) is not none
  }

  for plate, deed in @deeds { rents[Int(deed.owner)] += @rent(plate, deed) }
  expect reckoning.rents == rents
  for seat in 0..4 { @coins[seat] += rents[seat] - (posted[seat] + 9) / 10 }
}

fn Auditor.rent(self, plate: Plate, deed: Deed) -> Int {
  adjoining = shell.neighbors[plate].count(other => @deeds.get(other)?.owner == deed.owner)
  ([8, 6, 4, 3][@heights[plate] - 1] + adjoining) * (1 + deed.times_built)
}

fn Auditor.hear_move(edit self, move: Move) {
  Move { player, action, lot } = move
  deed = @deeds.get(action.plate)
  var times_built = deed?.times_built else 0
  expect deed.map(held => (held.owner, held.price))
    == lot.owner.map(owner => (owner, Int(lot.price)))
  expect (lot.owner == player) == (action.verb != :buy)
  if action.verb == :build {
    @coins[Int(player)] -= [20, 30][times_built]
    times_built += 1
  }

  if action.verb == :buy {
    @coins[Int(player)] -= lot.price
    if lot.owner is some(seller) { @coins[Int(seller)] += lot.price }
    @sales.push(Sale {
      tide: @tide,
      plate: action.plate,
      seller: lot.owner,
      buyer: player,
      price: lot.price,
    })
  }

  expect action.verb == :post or @coins[Int(player)] >= 0
  @deeds[action.plate] = Deed { owner: player, price: action.price, times_built }
}

test "the books balance, whatever the player tries" (seed: u32, turns: List<List<Action>>) {
  var game = Game(seed)
  var auditor = Auditor { heights: game.market.heights }
  for tide in 1..=12 {
    expect (game.market.tide(), game.market.mover()) == (tide, :you)
    if turns.get(tide - 1) is some(actions) {
      for action in actions {
        auditor.hear_move(game.act(action) catch _ { continue })
      }
    }

    for event in game.end_turn() { auditor.hear(event) }
    expect game.market.purses == auditor.coins
    expect game.market.sales == auditor.sales
    for plate in shell.plates {
      expect game.market.lots[plate]?.owner == auditor.deeds.get(plate)?.owner
    }
  }

  expect game.market.is_over()
}

fn until_tide_ends(events: [Event]) -> [Event] {
  events[..events.find_where(event => event is :tide_ended(_)) else panic("a tide ends")]
}

test "rivals answer a signal in the same way, however deep the dive will be" {
  var signals_tried = Set<Signal>()
  for seed in 0..30 {
    var game = Game(seed)
    while not game.market.is_over() {
      var twin = Game { market: game.market, turtle: Game(seed + 1).turtle }
      signal = game.market.signal
      do_depths_differ = game.coming_whim().goes_deeper != twin.coming_whim().goes_deeper
      (events, twin_events) = (game.end_turn(), twin.end_turn())
      moves = until_tide_ends(events)
      expect moves == until_tide_ends(twin_events)
      if do_depths_differ and not moves.is_empty() { signals_tried.add(signal) }
    }
  }

  expect signals_tried.size == 3
}

test "each tide ends with the whim that was drawn for it" {
  var game = Game(each(0..5))
  for tide in 1..=12 {
    expect game.coming_whim() == game.turtle.whim_at_end_of(tide)
    _ = game.end_turn()
  }
}

test "a dive has even odds of going deeper, whatever its signal or the shell" {
  games = List.filled_by(6000, seed => Game(seed))
  dives = games.flat_map(game => dives_of(game.turtle))
  for signal in [Signal.shallow_dive, Signal.deep_dive] {
    expect is_near_half(dives.filter(dive => dive.signal == signal).map(dive => dive.goes_deeper))
  }

  for plate in shell.plates {
    by_height = games.sorted_by(game => game.market.heights[plate])
    for tide in 1..=12 {
      expect is_near_half(
        by_height[..3000].map(game => game.turtle.whim_at_end_of(tide).goes_deeper)
      )
    }
  }
}

fn dive_tides(game: Game) -> List<Int> { dives_of(game.turtle).map(dive => dive.tide) }

test "shells vary, and give no clue to when the dives will come" {
  games = List.filled_by(6000, seed => Game(seed))
  expect Set.of(games.map(game => game.market.heights)).size > 3000
  for plate in shell.plates {
    by_height = games.sorted_by(game => game.market.heights[plate])
    when_low = by_height[..3000].flat_map(game => dive_tides(game))
    when_high = by_height[3000..].flat_map(game => dive_tides(game))
    for tide in 4..=12 {
      expect (
        when_low.count(other => other == tide) - when_high.count(other => other == tide)
      ).abs() < 150
    }
  }
}

test "each seed draws its own turtle, so the dives can't be learned by heart" {
  expect Set.of(List.filled_by(6000, seed => dives_of(Game(seed).turtle))).size > 1000
  expect dive_tides(Game(1)) == [6, 10]
  expect dive_tides(Game(1001)) == [9, 11]
}

test "a careful player often wins, as does each rival, and lots change hands" {
  var wins = [0; 4], forced_sales = 0
  for seed in 0..100 {
    var game = Game(seed)
    while not game.market.is_over() {
      for action in careful_plan(game.market) { _ = game.act(action) }
      _ = game.end_turn()
    }

    wins[
      Player.all.find_max_by(player => game.market.fortune(player)) else panic("no players")
    ] += 1
    forced_sales += game.market.sales.count(sale => sale.seller is not none)
  }

  expect wins.all(count => 10 <= count <= 50)
  expect forced_sales >= 10 * 100
}

test "a rival posts a lot at least a tenth above all that they spent on it that turn" {
  var builds = 0
  for seed in 0..20 {
    var game = Game(seed), spent = Map<(Player, Plate), Int>(), tide = 1
    while not game.market.is_over() {
      for event in game.end_turn() {
        if event is :tide_ended(_) { spent = Map() }
        if event is :tide_began(next, _) { tide = next }
        :acted(Move { player, action, lot }) = event else continue
        edit outlay = spent.get_or_insert((player, action.plate), 0)
        if action.verb == :buy { outlay += lot.price }
        if action.verb == :build {
          outlay += if lot.building == :bare { 20 } else { 30 }
          builds += 1
        }

        if not is_closing_turn(tide, player) { expect 10 * action.price >= 11 * outlay }
      }
    }
  }

  expect builds > 0
}
