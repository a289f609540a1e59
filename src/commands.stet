// Reads the lines that the player types.
import ./market { Price, Verb }
import ./pricing { Asking, Percent }
import ./shell { Plate }

pub type View = map | lots | threats | sales | fortunes | rules | help
pub type Command = act(List<Order>) | undo | show(View) | end_turn | quit | nothing

// An action as it was typed, before its lots and prices are worked out.
pub data Order { verb: Verb, target: Target, asking: Asking }
pub type Target = lot(Plate) | all_yours

pub spec fn Order.names(self, plate: Plate) -> Bool {
  @target == :lot(plate) or @target == :all_yours
}

pub type Mistake = unknown_command | unknown_lot | missing_price | bad_price

pub fn parse(line: Str) -> Command {
  lowered = line.lower_ascii()
  words = lowered.words().list()
  first = words.first() else return :nothing
  if Verb.from_name(first) is some(verb) { return :act(parse_orders(verb, words[1..])) }

  match words {
    ["undo"] => :undo
    ["end"] => :end_turn
    ["quit"] => :quit
    [name] => :show(View.from_name(name) else fail Mistake.unknown_command)
    else => fail Mistake.unknown_command
  }
}

fn parse_orders(verb: Verb, words: [Str]) -> List<Order> {
  if words.is_empty() { fail Mistake.missing_price }
  var orders = List<Order>()
  for pair in words.chunks(2) {
    target = parse_target(verb, pair[0]) else fail Mistake.unknown_lot
    price = pair.get(1) else fail Mistake.missing_price
    asking = parse_asking(price) else fail Mistake.bad_price
    orders.push(Order { verb, target, asking })
  }

  orders
}

fn parse_target(verb: Verb, word: Str) -> Target? {
  if verb == :post and word == "all" { return :all_yours }
  :lot(try shell.plate_named(word))
}

fn parse_asking(word: Str) -> Asking? {
  if word == "guard" { return :guard }
  if word.strip_suffix("%") is some(digits) { return :share(try Percent.of(try digits.to_int())) }
  :exactly(try Price.of(try word.to_int()))
}
