import ./market { Action, Verb }
import ./pricing { Asking }
import ./session { Session }
import ./session_helpers {
  after_ends, lot_rows, number, play_carefully, rows, typed, word_for, your_rows,
}

// The percent chance of a wash at heights 1 to 4, as a player would read it from the news.
fn announced_risks(news: Str) -> [Int; 4] {
  lines = news.lines()
  expect lines.count(line => line.starts_with("=== Tide ")) == 1
  heading = lines.find_where(line => line.starts_with("=== Tide ")) else panic("a tide began")
  words = lines[heading + 1]
  if words.ends_with("won't dive this tide.") { return [0, 0, 0, 0] }
  if words.ends_with("Height 1 will be washed, and height 2 may be.") { return [100, 50, 0, 0] }
  expect words.ends_with("Heights 1 and 2 will be washed, and height 3 may be.")
  [100, 100, 50, 0]
}

fn announced_flood_level(news: Str) -> Int {
  [1, 2, 3, 4].first_where(level => news.contains("covers everything up to height {level}.")) else 0
}

test "every sign of a dive on the screen agrees, and the turtle does as they said" {
  var endings = Set<Text>()
  for seed in 0..20 {
    var session = Session(seed)
    var news = session.greeting()
    while not session.is_over() {
      risks = announced_risks(news)
      expect news.ends_with("A DIVE IS COMING. Your move?") == (risks[0] > 0)

      lots = lot_rows(edit session)
      for row in lots { expect row.flood == "{risks[number(row.height) - 1]}%" }

      // A lot at risk has two marks, and the legend has one more.
      map = session.respond("map")
      expect news.contains(map)
      expect map.count("!") == 2 * lots.count(row => row.flood == "100%") + 1
      expect map.count("?") == 2 * lots.count(row => row.flood == "50%") + 1

      news = session.respond("end")
      level = announced_flood_level(news)
      for height in 1..=4 {
        expect risks[height - 1] != if height <= level { 0 } else { 100 }
      }

      endings.add("{risks.count(risk => risk > 0)} at risk, {level} washed")
    }
  }

  expect endings.keys().sorted() == [
    "0 at risk, 0 washed",
    "2 at risk, 1 washed",
    "2 at risk, 2 washed",
    "3 at risk, 2 washed",
    "3 at risk, 3 washed",
  ]
}

test "each turn's screen says all that comes before the next, just above the coins" {
  var session = Session(1), screen = session.greeting()
  for tide in 1..=12 {
    steps = match tide {
      1 | 5 | 9 => "Moss, Vera, Gull, tide ends, Moss, Vera, Gull, you"
      2 | 6 | 10 => "tide ends, Vera, Gull, you"
      3 | 7 | 11 => "Moss, tide ends, Gull, you"
      4 | 8 => "Moss, Vera, tide ends, you"
      else => "Moss, Vera, game ends"
    }

    expect screen.contains("\nNext: {steps}.\nCoins: ")
    screen = session.respond("end")
  }

  expect not screen.contains("Next:")
}

// The row of the sales record that a line of news calls for, if it announces a sale.
fn row_for(line: Str, tide: Int) -> Text? {
  plain = line.trim_prefix("** ").replace("the harbor", "harbor").replace("from you", "from You")
  [buyer, "bought", lot, "from", seller, "for", price, ..] = plain.words().list() else return none
  "{tide} {lot} {seller} {buyer} {price.trim_suffix(",")}"
}

test "a game ends with a record of every sale that was announced" (seed: u32) {
  var session = Session(seed), announced = List<Text>(), tide = 1, screen = ""
  while not session.is_over() {
    replies = play_carefully(edit session)
    screen = session.respond("end")
    for line in (replies + [screen]).join("\n").lines() {
      if line.starts_with("=== Tide ") { tide += 1 }
      if row_for(line, tide) is some(row) { announced.push(row) }
    }
  }

  (_, record) = screen.cut_text("Tide  Lot  Seller  Buyer  Price")
  (table_text, _) = (record else "\n").cut_text("\n\n")
  expect not announced.is_empty()
  expect rows(table_text).map(row => row.join(" ")) == announced
}

test "a shared win lists its winners in plain English" {
  (seed, verdict) = each(
    (198382, "Moss, Vera and Gull share the win."),
    (47558, "You, Vera and Gull share the win."),
    (55, "Vera and Gull share the win."),
  )
  var session = after_ends(seed, 11)
  expect session.respond("end").ends_with("\n{verdict}")
}

test "every line of a game fits in 80 columns" (seed: u32, stray_moves: [Action?; 12]) {
  var session = Session(seed), replies: List<Text> = [session.greeting()]
  for stray_move in stray_moves {
    replies.append(play_carefully(edit session))
    if stray_move is some(action) { replies.push(session.respond(typed(action))) }
    for view in View.all { replies.push(session.respond(view.name)) }
    replies.push(session.respond("end"))
  }

  for reply in replies {
    for line in reply.lines() { expect line.size <= 80 }
  }
}

test "help has a line for each other command" {
  names =
    Verb.all.map(verb => verb.name) + View.all.map(view => view.name) + ["undo", "end", "quit"]
  var session = Session(1)
  reply = session.respond("help")
  (list, _) = reply.cut_text("\n\n")
  expect list.lines().map(line => line.cut(' ').0).sorted()
    == names.filter(name => name != "help").sorted()
}

test "help and the rules explain the ways to name a price, and warn that guard is no promise" {
  var session = Session(1)
  page = session.respond(each("help", "rules")).replace("\n", " ")
  text = page.words().list().join(" ")
  for words in ["Next line", "threats", "0% to 100%", "post all 70% D2 guard"] {
    expect text.contains(words)
  }

  expect text.contains(
    "A guard price is no promise, since rivals can raise coins by their own moves."
  )
}

test "help ends with what guard can cost, in the greeting too, and the rules say the same" (
  seed: u32,
) {
  caution = "Unlike a percentage, guard ignores worth, so its tax can exceed a lot's rent."
  var session = Session(seed)
  expect session.greeting().contains("\n{caution}\n\n=== Tide 1 ")
  expect session.respond("help").ends_with("\n{caution}")
  page = session.respond("rules")
  expect page.words().list().join(" ").contains(caution)
}

test "help warns of any way to have a price worked out that can exceed the lot's worth" (
  seed: u32,
  asking: Asking,
) {
  if asking is :exactly(_) { return }
  var session = Session(seed)
  while not session.is_over() {
    _ = play_carefully(edit session)
    _ = session.respond("post all {word_for(asking)}")
    for row in your_rows(edit session) {
      if number(row.price) > number(row.worth) {
        expect session.respond("help").contains("{word_for(asking)} ignores worth")
      }
    }

    _ = session.respond("end")
  }
}

test "the rules say when a price is worked out" {
  var session = Session(1)
  page = session.respond("rules")
  text = page.words().list().join(" ")
  expect text.contains("Each is worked out once all of the line's deals are done.")
  expect text.contains(
    "Nothing adjusts a price after its line, nor a lot that the line didn't name."
  )
}
