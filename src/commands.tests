import ./market { Action }

test "any action can be typed" (action: Action) {
  expect parse("{action.verb.name} {shell.name_of(action.plate)} {action.price}") == :act([
    Order { verb: action.verb, target: :lot(action.plate), asking: :exactly(action.price) },
  ])
}

test "case and spacing don't matter, and a line can name several lots" {
  expect parse("  POST a1 0\tA2  9999 ") == :act([
    Order { verb: :post, target: :lot(0), asking: :exactly(0) },
    Order { verb: :post, target: :lot(1), asking: :exactly(9999) },
  ])
  expect parse(" End") == :end_turn
  expect parse("map") == :show(:map)
  expect parse(" ") == :nothing
}

test "a price has to be in range" {
  expect parse(
    "buy D2 {each("-1", "10000", "1.5", "lots", "99999999999999999999")}"
  ) fails :bad_price
}

test "a price can be guard, or any whole percentage" {
  (verb, percent) = (each(Verb.all), each(0..=100))
  expect parse("{verb.name} A1 Guard A2 {percent}%") == :act([
    Order { verb, target: :lot(0), asking: :guard },
    Order { verb, target: :lot(1), asking: :share(Percent(percent)) },
  ])
}

test "nothing else is a percentage" {
  expect parse(
    "post D2 {each("101%", "-1%", "7.5%", "%", "5%%", "%5", "guard%", "guards")}"
  ) fails :bad_price
}

test "only post takes all" {
  expect parse("post ALL 5")
    == :act([Order { verb: :post, target: :all_yours, asking: :exactly(5) }])
  expect parse("{each("buy", "build")} all 5") fails :unknown_lot
  expect parse("post all") fails :missing_price
  expect parse("post all 101%") fails :bad_price
}

test "undo takes no other word" {
  expect parse(each("undo", " UNDO ")) == :undo
  expect parse("undo {each("2", "all", "D2", "undo")}") fails :unknown_command
}

test "other mistakes" {
  expect parse(each("buy", "build D2", "post D2 5 D1")) fails :missing_price
  expect parse("buy Z9 5") fails :unknown_lot
  expect parse(each("swim", "end now")) fails :unknown_command
}
