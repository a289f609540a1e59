// Everything that all the players can see, and the rules for changing it. Nothing here is secret
// or random.
import ./shell { Height, Heights, Plate, plate_count }

pub const tide_count = 12
pub const player_count = 4
pub const starting_coins = 80
pub const opening_price = 24
pub const first_plates = 6

// This is more than anyone can earn in a game.
pub const max_price = 9999

pub type Price = Int where 0 <= it <= max_price
type Turn = Int where 0 <= it <= tide_count * player_count

pub table Player | title: Str {
  you            | "You"
  moss           | "Moss"
  vera           | "Vera"
  gull           | "Gull"
}

// The cost is what it takes to build this on top of the row above.
pub table Building | rent_factor: Int | cost: Price {
  bare             | 1                | 0
  hut              | 2                | 20
  inn              | 3                | 30
}

pub table Building.next(self) -> Building? {
  :bare => :hut
  :hut  => :inn
  :inn  => none
}

// A lot with no owner is sold by the harbor.
pub data Lot { owner: Player? = none, price: Price = opening_price, building: Building = :bare }

// A plate has no lot until it surfaces.
pub type Lots = [Lot?; plate_count]

pub data Sale { tide: Int, plate: Plate, seller: Player?, buyer: Player, price: Price }

pub type Refusal = underwater | already_yours | not_yours | fully_built | too_costly(Int)

pub type Market {
  pub readonly heights: Heights,
  pub readonly lots: Lots = [none; plate_count],
  pub readonly purses: [Int; player_count] = [starting_coins; player_count],
  pub readonly sales: List<Sale> = [],
  pub readonly turn: Turn = 0,
}

pub fn Market.new(heights: Heights) -> Market {
  var market = Market { heights }
  _ = surface(edit market.lots, heights, first_plates)
  market
}

// Opens the highest plates that are still underwater, and returns them.
fn surface(edit lots: Lots, heights: Heights, count: Size) -> List<Plate> {
  claim every plate in 0..plate_count {
    lots[plate] == (old lots)[plate] or ((old lots)[plate] is none and lots[plate] == Lot {})
  }

  var surfaced = List<Plate>()
  for plate in shell.plates.sorted_by(plate => -heights[plate]) {
    if surfaced.size < count and lots[plate] is none {
      lots[plate] = Lot {}
      surfaced.push(plate)
    }
  }

  surfaced
}

pub fn Market.coins(self, player: Player) -> Int { @purses[Int(player)] }

pub fn Market.tide(self) -> Int { @turn / player_count + 1 }

pub fn Market.is_over(self) -> Bool { @turn == tide_count * player_count }

// Whoever went first in one tide goes last in the next, so that each gets first pick as often.
pub fn mover_at(turn: Size) -> Player { Player.all[(turn / player_count + turn) % player_count] }

pub fn Market.mover(self) -> Player { mover_at(@turn) }

pub fn owns(lots: Lots, player: Player, plate: Plate) -> Bool {
  lots[plate] is some(lot) and lot.owner == player
}

// The mover buys a lot, which its owner can't refuse, and posts a new price for it.
pub fn Market.buy(edit self, plate: Plate, new_price: Price) -> Sale {
  // Any lot can be bought by anyone else who has its posted price.
  claim succeeds
    == old (@lots[plate] is some(lot) and lot.owner != @mover() and lot.price <= @coins(@mover()))

  // The sale is at exactly that price, and is recorded.
  claim if succeeds {
    (old @lots)[plate] is some(lot)
      and result
        == Sale { tide: @tide(), plate, seller: lot.owner, buyer: @mover(), price: lot.price }
      and @lots[plate] == Lot { ..lot, owner: @mover(), price: new_price }
      and @sales == old @sales + [result]
  }

  // The buyer pays it, the seller gets all of it, and nobody else is touched.
  claim if succeeds {
    every player: Player {
      @coins(player) - (old self).coins(player)
        == if player == result.buyer {
          -result.price
        } else if player == result.seller {
          result.price
        } else {
          0
        }
    }
  }

  claim only_changes_lot(old self, self, plate)
  claim if fails { self == old self }

  buyer = @mover()
  lot = @lots[plate] else fail Refusal.underwater
  if lot.owner == buyer { fail Refusal.already_yours }
  @spend(lot.price)
  if lot.owner is some(seller) { @purses[Int(seller)] += lot.price }
  sale = Sale { tide: @tide(), plate, seller: lot.owner, buyer, price: lot.price }
  @lots[plate] = Lot { ..lot, owner: buyer, price: new_price }
  @sales.push(sale)
  sale
}

// The mover names a price for a lot of their own.
pub fn Market.post(edit self, plate: Plate, price: Price) {
  claim succeeds == old (@lots[plate] is some(lot) and lot.owner == @mover())
  claim if succeeds {
    (old @lots)[plate] is some(lot) and @lots[plate] == Lot { ..lot, price }
  }

  claim @purses == old @purses and @sales == old @sales
  claim only_changes_lot(old self, self, plate)
  claim if fails { self == old self }

  @lots[plate] = Lot { ..@movers_lot(plate), price }
}

// The mover puts the next building on a lot of their own, and posts a new price for it.
pub fn Market.build(edit self, plate: Plate, price: Price) -> Building {
  claim if succeeds {
    (old @lots)[plate] is some(lot)
      and lot.owner == @mover()
      and lot.building.next() == result
      and @lots[plate] == Lot { ..lot, price, building: result }
      and every player: Player {
        (old self).coins(player) - @coins(player)
          == if player == @mover() { result.cost } else { 0 }
      }
  }

  claim @sales == old @sales
  claim only_changes_lot(old self, self, plate)
  claim if fails { self == old self }

  lot = @movers_lot(plate)
  building = lot.building.next() else fail Refusal.fully_built
  @spend(building.cost)
  @lots[plate] = Lot { ..lot, price, building }
  building
}

spec fn only_changes_lot(before: Market, after: Market, plate: Plate) -> Bool {
  after.heights == before.heights
    and after.turn == before.turn
    and every other in 0..plate_count { other == plate or after.lots[other] == before.lots[other] }
}

fn Market.movers_lot(self, plate: Plate) -> Lot {
  lot = @lots[plate] else fail Refusal.underwater
  if lot.owner != @mover() { fail Refusal.not_yours }
  lot
}

fn Market.spend(edit self, cost: Price) {
  if @coins(@mover()) < cost { fail Refusal.too_costly(cost) }
  @purses[Int(@mover())] -= cost
}

pub fn Market.end_turn(edit self) {
  require not @is_over()

  @turn += 1
}

// The fishing is best by the water.
pub table ground_rent(height: Height) -> Int {
  1 => 8
  2 => 6
  3 => 4
  4 => 3
}

// What a lot pays its owner each tide. This takes the lots, so that a player can imagine others.
pub fn rent(heights: Heights, lots: Lots, plate: Plate) -> Int {
  lot = lots[plate] else return 0
  owner = lot.owner else return 0
  adjoining = shell.neighbors[plate].count(neighbor => owns(lots, owner, neighbor))
  (ground_rent(heights[plate]) + adjoining) * lot.building.rent_factor
}

// How many tides of rent a lot counts for in a fortune. Higher ground will last longer.
pub fn appraisal_factor(height: Height) -> Int { height + 1 }

pub fn Market.holdings(self, player: Player) -> List<Plate> {
  shell.plates.filter(plate => owns(@lots, player, plate))
}

pub fn Market.income(self, player: Player) -> Int {
  @holdings(player).sum(plate => rent(@heights, @lots, plate))
}

pub fn Market.appraisal(self, player: Player) -> Int {
  @holdings(player).sum(plate => rent(@heights, @lots, plate) * appraisal_factor(@heights[plate]))
}

pub fn Market.fortune(self, player: Player) -> Int { @coins(player) + @appraisal(player) }
