// How printed text is laid out, whatever it says.
import unicode/wrapping
import ./market { Player }

pub const terminal_width = 80

pub fn wrap(text: Str) -> List<Text> {
  wrapping.at_spaces(text, F64(terminal_width), word => F64(word.size))
}

// As in "Moss, Vera and Gull".
pub fn list_in_words(names: [Str]) -> Text {
  var list = ""
  for at, name in names {
    if at > 0 {
      list.add(if at == names.size - 1 { " and " } else { ", " })
    }

    list.add(name)
  }

  list
}

// As in "You 1, Moss 2, Vera 3, Gull 4".
pub fn per_player(amounts: [Int]) -> Text {
  Player.all.map(player => "{player.title} {amounts[Int(player)]}").join(", ")
}
