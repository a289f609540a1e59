import ./market { Sale }
import ./rivals { Temperament }
import ./valuation { Outlook }

// An onlooker, who keeps their own books from what's announced, by the rules in NOTES.md.
type Auditor {
  coins: [Int; 4] = [60; 4],
  deeds: Map<Int, (Player, Int)> = Map(),
  sales: List<Sale> = [],
  tide: Int = 1,
  is_warned: Bool = false,
}

fn Auditor.hear(edit self, event: Event) {
  match event {
    :acted(player, action, lot) => @hear_action(player, action, lot)
    :tide_ended(reckoning) => {
      var posted = [0; 4]
      for _, (owner, price) in @deeds { posted[Int(owner)] += price }
      for seat in 0..4 {
        @coins[seat] += reckoning.rents[seat] - (posted[seat] + 9) / 10
      }

      for (plate, _) in reckoning.washed {
        expect @is_warned
        expect @deeds.swap_remove(plate) is not none
      }
    }
    :tide_began(_, signal) => {
      @tide += 1
      @is_warned = signal != :rise
    }
  }
}

fn Auditor.hear_action(edit self, player: Player, action: Action, lot: Lot) {
  expect @deeds.get(action.plate) == lot.owner.map(owner => (owner, Int(lot.price)))
  expect (lot.owner == player) == (action.verb != :buy)
  if action.verb == :build {
    @coins[Int(player)] -= if lot.building == :bare { 20 } else { 30 }
  }

  if action.verb == :buy {
    @coins[Int(player)] -= lot.price
    if lot.owner is some(seller) { @coins[Int(seller)] += lot.price }
    @sales.push(Sale {
      tide: @tide,
      plate: action.plate,
      seller: lot.owner,
      buyer: player,
      price: lot.price,
    })
  }

  expect action.verb == :post or @coins[Int(player)] >= 0
  @deeds[action.plate] = (player, action.price)
}

test "the books balance, whatever the player tries" (seed: u32, turns: List<List<Action>>) {
  var game = Game(seed), auditor = Auditor {}
  for tide in 1..=12 {
    expect (game.market.tide(), game.market.mover()) == (tide, :you)
    if turns.get(tide - 1) is some(actions) {
      for action in actions {
        auditor.hear(game.act(action) catch _ { continue })
      }
    }

    for event in game.end_turn() { auditor.hear(event) }
    expect game.market.purses == auditor.coins
    expect game.market.sales == auditor.sales
    for plate in shell.plates {
      expect game.market.lots[plate]?.owner == auditor.deeds.get(plate).map(deed => deed.0)
    }
  }

  expect game.market.is_over()
}

test "a careful player often wins, as does each rival, and lots change hands" {
  careful = Temperament { outlook: Outlook {}, margin_percent: 25, asking_percent: 65 }
  var wins = [0; 4], forced_sales = 0
  for seed in 0..100 {
    var game = Game(seed)
    while not game.market.is_over() {
      for action in careful.plan(game.market) { _ = game.act(action) }
      _ = game.end_turn()
    }

    wins[
      Player.all.find_max_by(player => game.market.fortune(player)) else panic("no players")
    ] += 1
    forced_sales += game.market.sales.count(sale => sale.seller is not none)
  }

  expect wins.all(count => 10 <= count <= 50)
  expect forced_sales >= 10 * 100
}
