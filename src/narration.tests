import ./helpers { at }
import ./market { Price, Verb }

fn acted(player: Player, verb: Verb, name: Str, price: Price, lot: Lot = Lot {}) -> Event {
  :acted(Move { player, action: Action { verb, plate: at(name), price }, lot })
}

test "a forced sale of your lot stands out, and new prices share a line" {
  expect narrate([
    acted(:moss, :buy, "D2", 30, Lot { owner: :you, price: 9 }),
    acted(:moss, :build, "C2", 70, Lot { owner: :moss, building: :hut }),
    acted(:moss, :post, "A1", 1),
    acted(:moss, :post, "A2", 2),
    acted(:vera, :post, "B1", 3),
  ]) == """
    ** Moss bought D2 from you for 9, and posted it at 30
    Moss built an inn on C2 for 30, and posted it at 70
    Moss posted A1 at 1, A2 at 2
    Vera posted B1 at 3
    """
}

test "a dive says who lost what" {
  reckoning = Reckoning {
    taxes: [1, 2, 3, 4],
    flood_level: 2,
    surfaced: [],
    washed: [(at("A1"), Lot { owner: :gull, building: :inn }), (at("B1"), Lot { owner: :you })],
    rents: [5, 6, 7, 8],
  }

  expect narrate([:tide_ended(reckoning)]) == """
    Tax:  You 1, Moss 2, Vera 3, Gull 4
    THE TURTLE DIVES! The sea covers everything up to height 2.
    You lost B1
    Gull lost A1 with its inn
    Rent: You 5, Moss 6, Vera 7, Gull 8
    """
}

test "any player can be named as a seller, or for a loss" {
  (player, seller, loser) = each(
    (Player.you, "you", "You"),
    (Player.moss, "Moss", "Moss"),
    (Player.vera, "Vera", "Vera"),
    (Player.gull, "Gull", "Gull"),
  )
  lot = Lot { owner: player, price: 9 }
  buyer: Player = if player == :moss { :vera } else { :moss }
  expect narrate([acted(buyer, :buy, "A1", 30, lot)]).contains(" bought A1 from {seller} for 9,")
  expect turtle_news(1, [], [(at("A1"), lot)]).ends_with("\n{loser} lost A1")
}

test "a long run of prices is split to fit the terminal" {
  lines = narrate(shell.plates.map(plate => acted(:gull, :post, name_of(plate), 9999)))
    .lines()
    .map(line => line.size)
  expect lines == [70, 70, 70, 70, 22]
}

test "each signal says which heights are at risk" {
  (signal, words) = each(
    (Signal.rise, "The turtle is calm, and won't dive this tide."),
    (
      Signal.shallow_dive,
      "DIVE SIGNAL: a quick breath. Height 1 will be washed, and height 2 may be.",
    ),
    (
      Signal.deep_dive,
      "DIVE SIGNAL: a deep breath. Heights 1 and 2 will be washed, and height 3 may be.",
    ),
  )
  expect narrate([:tide_began(5, signal)]) == "\n=== Tide 5 of 12 ===\n{words}"
}

// The lines between the tax and the rent.
fn turtle_news(flood_level: Int, surfaced: [Plate], washed: [(Plate, Lot)]) -> Text {
  reckoning = Reckoning { taxes: [0; 4], flood_level, surfaced, washed, rents: [0; 4] }
  news = narrate([:tide_ended(reckoning)])
  lines = news.lines()
  lines[1..lines.size - 1].join("\n")
}

test "each kind of move has its own words" {
  dive = "THE TURTLE DIVES! The sea covers everything up to height 1."
  expect turtle_news(0, [], []) == "The turtle basks in the sun."
  expect turtle_news(0, [at("A1"), at("G2")], [])
    == "The turtle rises, and A1 and G2 come up for sale."
  expect turtle_news(1, [], []) == "{dive}\nNobody lost anything."
  expect turtle_news(1, [], [(at("A1"), Lot { owner: :vera })]) == "{dive}\nVera lost A1"
}

test "a long list of losses is split to fit the terminal" {
  washed = shell.plates[..7].map(plate => (plate, Lot { owner: :gull, building: :hut }))
  expect turtle_news(3, [], washed) == """
    THE TURTLE DIVES! The sea covers everything up to height 3.
    Gull lost A1 with its hut, A2 with its hut, B1 with its hut, B2 with its hut, B3
    with its hut, C1 with its hut, C2 with its hut
    """
}

test explain_refusal {
  :underwater, at("A1"), 5    => "A1 is still underwater."
  :already_yours, at("A1"), 5 => "A1 is already yours."
  :not_yours, at("A1"), 5     => "A1 isn't yours."
  :fully_built, at("A1"), 5   => "A1 has an inn, and there's no room for more."
  :too_costly(6), at("A1"), 5 => "That costs 6, and you have 5."
}
