import ./session { Session }
import ./session_helpers { after_ends, outcome_of, prices_of, who_can_afford }

test "all stands for each of the player's lots, and mixes with named ones" {
  var session = Session(1)
  expect outcome_of(edit session, "post all 5") == "You have no land."
  expect outcome_of(edit session, "post all 5 D2 5") == "You have no land.\nD2 isn't yours."
  expect outcome_of(edit session, "buy D2 guard C2 70%") == """
    You bought D2 from the harbor for 24, and posted it at 61
    You bought C2 from the harbor for 24, and posted it at 29
    """
  expect who_can_afford(edit session)
    == "Moss can afford C2.\nVera can afford C2.\nGull can afford C2."
  expect outcome_of(edit session, "post all 70% D2 33")
    == "You posted C2 at 29\nYou posted D2 at 29\nYou posted D2 at 33"
  expect who_can_afford(edit session)
    == "Moss can afford C2, D2.\nVera can afford C2, D2.\nGull can afford C2, D2."
}

test "a guard price allows for what the rest of its line pays a rival" {
  var session = after_ends(1, 1)
  expect session.respond("buy C1 guard D1 guard") == """
    You bought C1 from Vera for 27, and posted it at 68
    You bought D1 from Vera for 25, and posted it at 68
    Tide 2: coins 8, rent 9, tax 14. Your move?
    """
  expect who_can_afford(edit session) == "No lot of yours is in reach."
}

test "a percentage counts a neighbor that's bought later on its line, but not on the next line" {
  var together = Session(1), apart = Session(1)
  expect together.respond("buy D2 70% C2 70% C3 70%") == """
    You bought D2 from the harbor for 24, and posted it at 29
    You bought C2 from the harbor for 24, and posted it at 29
    That costs 24, and you have 12.
    Tide 1: coins 12, rent 8, tax 6. Your move?
    """

  for line in ["buy D2 70%", "buy C2 70%"] { _ = apart.respond(line) }
  expect (prices_of(edit apart, "D2"), prices_of(edit apart, "C2"))
    == ("17, guard 61", "29, guard 61")
}

test "a lot that's built on twice is priced as an inn, and keeps the last price that went ahead" {
  var session = after_ends(1, 4)
  _ = session.respond("buy B1 1")
  expect outcome_of(edit session, "build B1 20% B1 10% B1 5") == """
    You built a hut on B1 for 20, and posted it at 13
    You built an inn on B1 for 30, and posted it at 6
    B1 has an inn, and there's no room for more.
    """
  expect prices_of(edit session, "B1") == "6, guard 26"
}

test "a refusal keeps its place in the line, and gives the coins that the player had then" {
  var session = after_ends(1, 1)
  expect outcome_of(edit session, "buy C3 70% A1 70% D2 70% C1 guard F2 7") == """
    You bought C3 from the harbor for 18, and posted it at 21
    A1 is still underwater.
    You bought D2 from the harbor for 18, and posted it at 21
    That costs 27, and you have 24.
    You bought F2 from the harbor for 18, and posted it at 7
    """
}
