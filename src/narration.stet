// Puts what happens into words: the rivals' and the turtle's moves, and what came of a typed line.
import ./commands { Mistake }
import ./dealing { Attempt }
import ./layout { list_in_words, per_player, terminal_width, wrap }
import ./market { Action, Lot, Player, Reckoning, Refusal, Signal, tide_count }
import ./shell { Plate, name_of }
import ./turns { Event, Move }

// A line this long still has room for one more price.
const longest_open_line = terminal_width - ", A1 at 9999".size

// Returns a line for each event, except that a run of one player's new prices shares a line.
pub fn narrate(events: [Event]) -> Text {
  var lines = List<Text>(), last_poster: Player? = none
  for event in events {
    if event is :acted(Move { player, action, .. })
        and action.verb == :post
        and player == last_poster
        and lines[lines.size - 1].size <= longest_open_line {
      lines[lines.size - 1].add(", {name_of(action.plate)} at {action.price}")
    } else {
      lines.push(describe(event))
    }

    last_poster = if event is :acted(move) and move.action.verb == :post {
      move.player
    } else {
      none
    }
  }

  lines.join("\n")
}

fn describe(event: Event) -> Text {
  match event {
    :acted(move) => describe_move(move)
    :tide_ended(reckoning) => describe_reckoning(reckoning)
    :tide_began(tide, signal) => "\n=== Tide {tide} of {tide_count} ===\n{announcement(signal)}"
  }
}

fn describe_move(move: Move) -> Text {
  Move { player, action, lot } = move
  name = name_of(action.plate)
  match action.verb {
    :buy => {
      alarm = if lot.owner == :you { "** " } else { "" }
      "{alarm}{player.title} bought {name} from {seller_name(lot.owner)} for {lot.price}, and posted it at {action.price}"
    }
    :build => {
      building = lot.building.next() else panic("something was built")
      article = if building == :inn { "an" } else { "a" }
      "{player.title} built {article} {building.name} on {name} for {building.cost}, and posted it at {action.price}"
    }
    :post => "{player.title} posted {name} at {action.price}"
  }
}

fn seller_name(seller: Player?) -> Str {
  match seller {
    none => "the harbor"
    some(:you) => "you"
    some(rival) => rival.title
  }
}

fn describe_reckoning(reckoning: Reckoning) -> Text {
  var lines: List<Text> = ["Tax:  {per_player(reckoning.taxes)}"]
  if reckoning.flood_level > 0 {
    lines.push("THE TURTLE DIVES! The sea covers everything up to height {reckoning.flood_level}.")
    if reckoning.washed.is_empty() { lines.push("Nobody lost anything.") }
  } else if reckoning.surfaced.is_empty() {
    lines.push("The turtle basks in the sun.")
  } else {
    lines.push(
      "The turtle rises, and {list_in_words(reckoning.surfaced.map(plate => name_of(plate)))} come up for sale."
    )
  }

  for player in Player.all {
    losses = reckoning.washed.filter(((_, lot)) => lot.owner == player)
    if not losses.is_empty() {
      lost = losses.map(((plate, lot)) => describe_loss(plate, lot)).join(", ")
      lines.append(wrap("{player.title} lost {lost}"))
    }
  }

  lines.push("Rent: {per_player(reckoning.rents)}")
  lines.join("\n")
}

fn describe_loss(plate: Plate, lot: Lot) -> Text {
  if lot.building == :bare {
    name_of(plate)
  } else {
    "{name_of(plate)} with its {lot.building.name}"
  }
}

pub table announcement(signal: Signal) -> Str {
  :rise         => "The turtle is calm, and won't dive this tide."
  :shallow_dive => "DIVE SIGNAL: a quick breath. Height 1 will be washed, and height 2 may be."
  :deep_dive    => "DIVE SIGNAL: a deep breath. Heights 1 and 2 will be washed, and height 3 may be."
}

// Returns a line for each, ending in a newline. Unlike a rival's, the player's new prices never
// share a line.
pub fn describe_attempts(attempts: [Attempt]) -> Text {
  var reply = ""
  for attempt in attempts { reply.add("{describe_attempt(attempt)}\n") }
  reply
}

fn describe_attempt(attempt: Attempt) -> Text {
  match attempt {
    :made(move, _) => describe_move(move)
    :refused(refusal, plate, coins) => explain_refusal(refusal, plate, coins)
    :no_land => "You have no land."
  }
}

fn explain_refusal(refusal: Refusal, plate: Plate, coins: Int) -> Text {
  name = name_of(plate)
  match refusal {
    :underwater => "{name} is still underwater."
    :already_yours => "{name} is already yours."
    :not_yours => "{name} isn't yours."
    :fully_built => "{name} has an inn, and there's no room for more."
    :too_costly(cost) => "That costs {cost}, and you have {coins}."
  }
}

pub const nothing_to_undo = "There's nothing to undo."

// Returns a line for each action that was taken back, latest first, ending in a newline.
pub fn describe_undo(actions: [Action]) -> Text {
  var reply = ""
  for action in reverse actions { reply.add("{describe_undoing(action)}\n") }
  reply
}

fn describe_undoing(action: Action) -> Text {
  doing = match action.verb {
    :buy => "buying"
    :build => "building on"
    :post => "posting"
  }

  "You took back {doing} {name_of(action.plate)}."
}

pub table explain_mistake(mistake: Mistake) -> Str {
  :unknown_command => "That isn't a command. Type help for the list."
  :unknown_lot     => "There's no such lot. Use a name from the map, such as D2."
  :missing_price   => "Name a lot, and then the price that you'll post for it, as in D2 30."
  :bad_price       => "A price is a whole number from 0 to 9999, 0% to 100%, or guard."
}
