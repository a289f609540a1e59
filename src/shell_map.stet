// Draws the shell, with each plate's height, owner, building and price.
import unicode
import ./layout { terminal_width }
import ./market { Market }
import ./shell { Plate }
import ./valuation

const outline: [u8] = embed "turtle_outline.txt"

pub const legend = "^ height    ~ underwater    ! will be washed    ? even odds of a wash"

pub fn draw(market: Market) -> Text {
  var canvas = outline.utf8_lossy().lines().map(line => line.pad_end(terminal_width).into_bytes())
  for plate in shell.plates {
    left = 32 + 9 * shell.places[plate].x
    top = 6 + 2 * shell.places[plate].y
    (owner, price) = captions(market, plate)
    heading = "{shell.name_of(plate)} {"^".repeat(market.heights[plate])}"
    paint(edit canvas[top], left + 2, "_______")
    paint(edit canvas[top + 1], left + 1, "/{heading.pad_end(7)}\\")
    paint(edit canvas[top + 2], left, "/{unicode.center(owner, 9)}\\")
    paint(edit canvas[top + 3], left, "\\{unicode.center(price, 9)}/")
    paint(edit canvas[top + 4], left + 1, "\\_______/")
  }

  canvas.map(row => row.trim_end().utf8_lossy()).join("\n")
}

fn captions(market: Market, plate: Plate) -> (Text, Text) {
  lot = market.lots[plate] else return ("~ ~ ~ ~", "~ ~ ~")
  owner: Text = match lot.owner {
    none => "-"
    some(:you) => "[YOU]"
    some(rival) => rival.title
  }

  mark = risk_mark(valuation.flood_percent(market.signal, market.heights[plate]))
  price = if lot.building == :bare { "{lot.price}" } else { "{lot.building.name} {lot.price}" }
  ("{mark} {owner} {mark}", price)
}

table risk_mark(percent: Int) -> Str {
  0    => " "
  100  => "!"
  else => "?"
}

fn paint(edit row: List<u8>, left: Int, text: Str) {
  for offset, byte in text.bytes { row[left + offset] = byte }
}
