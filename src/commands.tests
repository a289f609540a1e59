test "any action can be typed" (action: Action) {
  expect parse("{action.verb.name} {shell.name_of(action.plate)} {action.price}") == :act([action])
}

test "case and spacing don't matter, and a line can name several lots" {
  expect parse("  POST a1 0\tA2  9999 ") == :act([
    Action { verb: :post, plate: 0, price: 0 },
    Action { verb: :post, plate: 1, price: 9999 },
  ])
  expect parse(" End") == :end_turn
  expect parse("map") == :show(:map)
  expect parse(" ") == :nothing
}

test "a price has to be in range" {
  expect parse(
    "buy D2 {each("-1", "10000", "1.5", "lots", "99999999999999999999")}"
  ) fails :bad_price
}

test "other mistakes" {
  expect parse(each("buy", "build D2", "post D2 5 D1")) fails :missing_price
  expect parse("buy Z9 5") fails :unknown_lot
  expect parse(each("swim", "end now")) fails :unknown_command
}
