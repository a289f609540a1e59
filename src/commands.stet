// Reads the lines that the player types.
import ./market { Action, Price, Verb }
import ./shell

pub type View = map | lots | threats | sales | fortunes | rules | help
pub type Command = act(List<Action>) | show(View) | end_turn | quit | nothing

pub table Mistake | message: Str {
  unknown_command | "That isn't a command. Type help for the list."
  unknown_lot     | "There's no such lot. Use a name from the map, such as D2."
  missing_price   | "Name a lot, and then the price that you'll post for it, as in D2 30."
  bad_price       | "A price is a whole number from 0 to 9999."
}

pub fn parse(line: Str) -> Command {
  lowered = line.lower_ascii()
  words = lowered.words().list()
  first = words.first() else return :nothing
  if Verb.from_name(first) is some(verb) { return :act(parse_actions(verb, words[1..])) }

  match words {
    ["end"] => :end_turn
    ["quit"] => :quit
    [name] => :show(View.from_name(name) else fail Mistake.unknown_command)
    else => fail Mistake.unknown_command
  }
}

fn parse_actions(verb: Verb, words: [Str]) -> List<Action> {
  if words.is_empty() { fail Mistake.missing_price }
  var actions = List<Action>()
  for pair in words.chunks(2) {
    plate = shell.plate_named(pair[0]) else fail Mistake.unknown_lot
    digits = pair.get(1) else fail Mistake.missing_price
    number = digits.to_int() else fail Mistake.bad_price
    price = Price.of(number) else fail Mistake.bad_price
    actions.push(Action { verb, plate, price })
  }

  actions
}
