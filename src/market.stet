// Everything that all the players can see, and the rules for changing it. Nothing here is secret
// or random.
import ./rulebook {
  after_dry_tide, income_above, income_after_dive, income_due, is_allowed, is_outcome,
  is_said_doomed, is_said_safe, is_tax_on, land_value, only_changes_lot, rent_due, robs_nobody,
}
import ./shell { Height, Heights, Plate, plate_count }

pub const tide_count = 12
pub const player_count = 4
pub const starting_coins = 60
pub const opening_price = 24
pub const first_plates = 9
pub const plates_per_rise = 2
pub const first_dive_tide = 4

// This is more than anyone can earn in a game.
pub const max_price = 9999

pub type Price = Int where 0 <= it <= max_price
pub type PerPlayer = [Int; player_count]
type Turn = Int where 0 <= it <= tide_count * player_count

pub table Player | title: Str {
  you            | "You"
  moss           | "Moss"
  vera           | "Vera"
  gull           | "Gull"
}

// The cost is what it takes to build this on top of the row above.
pub table Building | rent_factor: Int | cost: Price {
  bare             | 1                | 0
  hut              | 2                | 20
  inn              | 3                | 30
}

pub table Building.next(self) -> Building? {
  :bare => :hut
  :hut  => :inn
  :inn  => none
}

// A lot with no owner is sold by the harbor.
pub data Lot { owner: Player? = none, price: Price = opening_price, building: Building = :bare }

// A plate has no lot until it surfaces.
pub type Lots = [Lot?; plate_count]

pub data Sale { tide: Int, plate: Plate, seller: Player?, buyer: Player, price: Price }

// What the turtle shows that it will do when this tide ends.
pub type Signal = rise | shallow_dive | deep_dive

// What the turtle keeps to itself until a tide ends.
pub data Whim { goes_deeper: Bool, next_signal: Signal }

// What happened as a tide ended. `washed` has each lot that an owner lost, as it was.
pub data Reckoning {
  taxes: PerPlayer,
  flood_level: Int,
  surfaced: List<Plate>,
  washed: List<(Plate, Lot)>,
  rents: PerPlayer,
}

// Whatever a player does to a lot, they name its price.
pub data Action { verb: Verb, plate: Plate, price: Price }
pub type Verb = buy | build | post

pub type Refusal = underwater | already_yours | not_yours | fully_built | too_costly(Int)

pub type Market {
  pub readonly heights: Heights,
  pub readonly lots: Lots = [none; plate_count],
  pub readonly purses: PerPlayer = [starting_coins; player_count],
  pub readonly sales: List<Sale> = [],
  pub readonly turn: Turn = 0,
  pub readonly signal: Signal = :rise,
}
  // These bind any method that's added later, too.
  claim every method { robs_nobody(old self, self) }
  claim every method { (old @sales).is_prefix_of(@sales) }
  // No turn is skipped, and a signal stands for its whole tide.
  claim every method { 0 <= @turn - old @turn <= 1 }
  claim every method {
    @signal == old @signal or (@turn > old @turn and @turn % player_count == 0)
  }

pub fn Market.new(heights: Heights) -> Market {
  var market = Market { heights }
  _ = surface(edit market.lots, heights, first_plates)
  market
}

// Opens the highest plates that are still underwater, and returns them.
fn surface(edit lots: Lots, heights: Heights, count: Size) -> List<Plate> {
  claim every plate in 0..plate_count {
    lots[plate] == (old lots)[plate] or ((old lots)[plate] is none and lots[plate] == Lot {})
  }

  var surfaced = List<Plate>()
  for plate in shell.plates.sorted_by(plate => -heights[plate]) {
    if surfaced.size < count and lots[plate] is none {
      lots[plate] = Lot {}
      surfaced.push(plate)
    }
  }

  surfaced
}

pub fn Market.coins(self, player: Player) -> Int { @purses[Int(player)] }

pub fn Market.tide(self) -> Int { @turn / player_count + 1 }

pub fn Market.is_over(self) -> Bool { @turn == tide_count * player_count }

// Whoever went first in one tide goes last in the next, so that each gets first pick as often.
pub fn mover_at(turn: Size) -> Player { Player.all[(turn / player_count + turn) % player_count] }

pub proof fn everyone_moves_in_every_tide(tides_done: Int, player: Player) {
  require 0 <= tides_done < tide_count

  claim any seat in 0..player_count { mover_at(tides_done * player_count + seat) == player }
}

pub fn Market.mover(self) -> Player { mover_at(@turn) }

pub fn Market.owns(self, player: Player, plate: Plate) -> Bool {
  @lots[plate] is some(lot) and lot.owner == player
}

// The mover buys a lot, which its owner can't refuse, and posts a new price for it.
pub fn Market.buy(edit self, plate: Plate, new_price: Price) -> Sale {
  // Any lot can be bought by anyone else who has its posted price.
  claim succeeds
    == old (@lots[plate] is some(lot) and lot.owner != @mover() and lot.price <= @coins(@mover()))

  // The sale is at exactly that price, and is recorded.
  claim if succeeds {
    (old @lots)[plate] is some(lot)
      and result
        == Sale { tide: @tide(), plate, seller: lot.owner, buyer: @mover(), price: lot.price }
      and @lots[plate] == Lot { ..lot, owner: @mover(), price: new_price }
      and @sales == old @sales + [result]
  }

  // The buyer pays it, the seller gets all of it, and nobody else is touched.
  claim if succeeds {
    every player: Player {
      @coins(player) - (old self).coins(player)
        == if player == result.buyer {
          -result.price
        } else if player == result.seller {
          result.price
        } else {
          0
        }
    }
  }

  claim only_changes_lot(old self, self, plate)
  claim if fails { self == old self }

  buyer = @mover()
  lot = @lots[plate] else fail Refusal.underwater
  if lot.owner == buyer { fail Refusal.already_yours }
  @spend(lot.price)
  if lot.owner is some(seller) { @purses[Int(seller)] += lot.price }
  sale = Sale { tide: @tide(), plate, seller: lot.owner, buyer, price: lot.price }
  @lots[plate] = Lot { ..lot, owner: buyer, price: new_price }
  @sales.push(sale)
  sale
}

// The mover names a price for a lot of their own.
pub fn Market.post(edit self, plate: Plate, price: Price) {
  claim succeeds == old (@lots[plate] is some(lot) and lot.owner == @mover())
  claim if succeeds {
    (old @lots)[plate] is some(lot) and @lots[plate] == Lot { ..lot, price }
  }

  claim @purses == old @purses and @sales == old @sales
  claim only_changes_lot(old self, self, plate)
  claim if fails { self == old self }

  @lots[plate] = Lot { ..@movers_lot(plate), price }
}

// The mover puts the next building on a lot of their own, and posts a new price for it.
pub fn Market.build(edit self, plate: Plate, price: Price) -> Building {
  claim succeeds == is_allowed(old self, Action { verb: :build, plate, price })
  claim if succeeds {
    (old @lots)[plate] is some(lot)
      and lot.owner == @mover()
      and lot.building.next() == result
      and @lots[plate] == Lot { ..lot, price, building: result }
      and every player: Player {
        (old self).coins(player) - @coins(player)
          == if player == @mover() { result.cost } else { 0 }
      }
  }

  claim @sales == old @sales
  claim only_changes_lot(old self, self, plate)
  claim if fails { self == old self }

  lot = @movers_lot(plate)
  building = lot.building.next() else fail Refusal.fully_built
  @spend(building.cost)
  @lots[plate] = Lot { ..lot, price, building }
  building
}

pub fn Market.act(edit self, action: Action) {
  // An action goes ahead exactly when the rules allow it, and does just what they say.
  claim succeeds == is_allowed(old self, action)
  claim if succeeds { is_outcome(old self, action, self) } else { self == old self }

  match action.verb {
    :buy => _ = @buy(action.plate, action.price)
    :build => _ = @build(action.plate, action.price)
    :post => @post(action.plate, action.price)
  }
}

fn Market.movers_lot(self, plate: Plate) -> Lot {
  lot = @lots[plate] else fail Refusal.underwater
  if lot.owner != @mover() { fail Refusal.not_yours }
  lot
}

fn Market.spend(edit self, cost: Price) {
  if @coins(@mover()) < cost { fail Refusal.too_costly(cost) }
  @purses[Int(@mover())] -= cost
}

// The fishing is best by the water.
pub table ground_rent(height: Height) -> Int {
  1 => 8
  2 => 6
  3 => 4
  4 => 3
}

// What a lot pays its owner each tide.
pub fn Market.rent(self, plate: Plate) -> Int {
  claim result == rent_due(@lots, @heights, plate)

  lot = @lots[plate] else return 0
  owner = lot.owner else return 0
  adjoining = shell.neighbors[plate].count(neighbor => @owns(owner, neighbor))
  (ground_rent(@heights[plate]) + adjoining) * lot.building.rent_factor
}

// How many tides of rent a lot counts for in a fortune. Higher ground will last longer.
pub fn appraisal_factor(height: Height) -> Int { height + 1 }

pub fn Market.holdings(self, player: Player) -> List<Plate> {
  shell.plates.filter(plate => @owns(player, plate))
}

pub fn Market.income(self, player: Player) -> Int {
  claim result == income_due(@lots, @heights, player)

  @holdings(player).sum(plate => @rent(plate))
}

pub fn Market.appraisal(self, player: Player) -> Int {
  claim result == land_value(@lots, @heights, player)

  @holdings(player).sum(plate => @rent(plate) * appraisal_factor(@heights[plate]))
}

pub fn Market.fortune(self, player: Player) -> Int {
  claim result == @purses[Int(player)] + land_value(@lots, @heights, player)

  @coins(player) + @appraisal(player)
}

pub fn Market.winners(self) -> List<Player> {
  // The greatest fortune wins, and equal ones share the win.
  claim every player: Player {
    result.has(player) == every other: Player { @fortune(other) <= @fortune(player) }
  }

  Player.all.filter(player => Player.all.all(other => @fortune(other) <= @fortune(player)))
}

pub fn Market.posted_total(self, player: Player) -> Int {
  @lots.sum(slot => if slot is some(lot) and lot.owner == player { lot.price } else { 0 })
}

pub fn Market.tax(self, player: Player) -> Int {
  claim is_tax_on(result, @lots, player)

  @posted_total(player).ceil_div(10)
}

// The greatest height that goes under.
pub table flood_level(signal: Signal, goes_deeper: Bool) -> Int {
  :rise         | _     => 0
  :shallow_dive | false => 1
  :shallow_dive | true  => 2
  :deep_dive    | false => 2
  :deep_dive    | true  => 3
}

// The greatest height that's sure to go under as this tide ends.
pub fn Market.least_flood_level(self) -> Int { flood_level(@signal, false) }

// The rent that's left to a player after the shallowest dive that the signal allows.
pub fn Market.best_income(self, player: Player) -> Int {
  claim result == income_above(@lots, @heights, @least_flood_level(), player)

  @income_left(player, @least_flood_level())
}

// The same after the deepest.
pub fn Market.worst_income(self, player: Player) -> Int {
  @income_left(player, flood_level(@signal, true))
}

fn Market.income_left(self, player: Player, level: Int) -> Int {
  claim result == income_above(@lots, @heights, level, player)

  var lots = @lots
  _ = wash(edit lots, @heights, level)
  proof income_after_dive(@lots, lots, @heights, level, player)
  Market { heights: @heights, lots }.income(player)
}

// Passes play on. After a tide's last turn, taxes are paid, the turtle moves, and then the lots
// that are left pay rent.
pub fn Market.end_turn(edit self, whim: Whim) -> Reckoning? {
  require not @is_over()

  claim @turn == old @turn + 1 and @sales == old @sales and @heights == old @heights

  // Until everyone has had a turn, nothing else changes and nothing of the whim shows.
  claim (result is none) == (@turn % player_count != 0)
  claim if result is none { identical(self, Market { ..old self, turn: @turn }) }
  claim if result is not none { @signal == whim.next_signal }

  // Taxes follow the prices that were posted before the turtle moved.
  claim if result is some(reckoning) {
    every player: Player {
      is_tax_on(reckoning.taxes[Int(player)], old @lots, player)
        and @coins(player) - (old self).coins(player)
          == reckoning.rents[Int(player)] - reckoning.taxes[Int(player)]
    }
  }

  // Rent is paid on what's left after the turtle has moved.
  claim if result is some(reckoning) {
    every player: Player {
      reckoning.rents[Int(player)] == income_due(@lots, @heights, player)
    }
  }

  // So a tide never costs anyone more than their tax.
  claim if result is some(reckoning) {
    every player: Player {
      (old self).coins(player) - @coins(player) <= reckoning.taxes[Int(player)]
    }
  }

  // A dive washes clean exactly the lots that it reaches.
  claim if result is not none {
    every plate in 0..plate_count {
      if (old @lots)[plate] is some(lot) {
        is_reached = @heights[plate] <= flood_level(old @signal, whim.goes_deeper)
        @lots[plate] == if is_reached { Lot {} } else { after_dry_tide(lot) }
      }
    }
  }

  // No lot is washed that the signal said was safe, even one of the harbor's.
  claim every plate in 0..plate_count {
    if (old @lots)[plate] is some(lot) and is_said_safe(old @signal, @heights[plate]) {
      @lots[plate] == if result is none { lot } else { after_dry_tide(lot) }
    }
  }

  // No lot is spared that the signal said would be washed.
  claim if result is not none {
    every plate in 0..plate_count {
      if (old @lots)[plate] is not none and is_said_doomed(old @signal, @heights[plate]) {
        @lots[plate] == Lot {}
      }
    }
  }

  // The report has the sea's real level, and just the lots that owners lost.
  claim if result is some(reckoning) {
    reckoning.flood_level == flood_level(old @signal, whim.goes_deeper)
  }

  claim if result is some(reckoning) {
    every plate: Plate {
      every lot: Lot {
        reckoning.washed.has((plate, lot))
          == (lot.owner is not none and (old @lots)[plate] == lot and @lots[plate] != lot)
      }
    }
  }

  // Nobody gets a lot without buying it.
  claim every plate in 0..plate_count {
    if (old @lots)[plate]?.owner is none { @lots[plate]?.owner is none }
  }

  @turn += 1
  if @turn % player_count != 0 { return none }

  taxes = for_each_player(player => @tax(player))
  mark_down(edit @lots)
  level = flood_level(@signal, whim.goes_deeper)
  washed = wash(edit @lots, @heights, level)
  surfaced = surface(edit @lots, @heights, if @signal == :rise { plates_per_rise } else { 0 })
  rents = for_each_player(player => @income(player))
  for seat in 0..player_count { @purses[seat] += rents[seat] - taxes[seat] }
  @signal = whim.next_signal
  Reckoning { taxes, flood_level: level, surfaced, washed, rents }
}

fn for_each_player(amount: fn(Player) -> Int) -> PerPlayer {
  [amount(:you), amount(:moss), amount(:vera), amount(:gull)]
}

// The harbor takes a quarter off each lot that it hasn't sold.
fn mark_down(edit lots: Lots) {
  claim every plate in 0..plate_count {
    if (old lots)[plate] is some(lot) and lot.owner is none {
      lots[plate] == Lot { ..lot, price: lot.price * 3 / 4 }
    } else {
      lots[plate] == (old lots)[plate]
    }
  }

  for plate in 0..plate_count {
    if lots[plate] is some(lot) and lot.owner is none {
      lots[plate] = Lot { ..lot, price: lot.price * 3 / 4 }
    }
  }
}

// Puts the lots up to this height back on sale, and returns those that had owners.
fn wash(edit lots: Lots, heights: Heights, level: Int) -> List<(Plate, Lot)> {
  claim every plate in 0..plate_count {
    is_washed = (old lots)[plate] is not none and heights[plate] <= level
    lots[plate] == if is_washed { Lot {} } else { (old lots)[plate] }
  }

  claim every plate: Plate {
    every lot: Lot {
      result.has((plate, lot))
        == (lot.owner is not none and (old lots)[plate] == lot and heights[plate] <= level)
    }
  }

  var washed = List<(Plate, Lot)>()
  for plate in 0..plate_count {
    invariant every other: Plate {
      every lot: Lot {
        washed.has((other, lot))
          == (other < plate
            and lot.owner is not none
            and (old lots)[other] == lot
            and heights[other] <= level)
      }
    }

    if lots[plate] is some(lot) and heights[plate] <= level {
      if lot.owner is not none { washed.push((plate, lot)) }
      lots[plate] = Lot {}
    }
  }

  washed
}
