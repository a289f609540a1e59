// Whole screens and pages. Their lines on what has happened come from src/narration.stet, those on
// how things stand from src/reports.stet, and the map from src/shell_map.stet.
import ./commands { View }
import ./layout { per_player }
import ./market { Market }
import ./narration { narrate }
import ./reports
import ./shell_map

const help: [u8] = embed "help.txt"
const rules: [u8] = embed "rules.txt"

pub fn greeting(market: Market) -> Text {
  """
    LOTS ON THE TURTLE
    Name your own price for each lot that you own. You pay a tenth of it in tax each
    tide, and anyone may take the lot at that price. The greatest fortune wins.

    {show(market, :help)}
    {narrate([:tide_began(market.tide(), market.signal)])}
    {your_turn(market)}
    """
}

pub fn your_turn(market: Market) -> Text {
  """

    {show(market, :map)}

    {reports.your_lots(market)}
    {reports.next_moves(market)}
    Coins: {per_player(market.purses)}
    {reports.status(market)}
    """
}

// Rivals buy after the player's last turn, so this is the only chance to see the whole record.
pub fn ending(market: Market) -> Text {
  """

    === Sales record ===
    {show(market, :sales)}

    {show(market, :map)}

    === Final fortunes ===
    {show(market, :fortunes)}
    {reports.verdict(market)}
    """
}

pub fn farewell(market: Market) -> Text {
  "You swim for shore in tide {market.tide()}.\n{show(market, :fortunes)}"
}

pub fn how_to_replay(seed: Int) -> Text { "To meet this turtle again, use --seed {seed}." }

pub fn show(market: Market, view: View) -> Text {
  match view {
    :map => "{shell_map.draw(market)}\n{shell_map.legend}"
    :lots => reports.all_lots(market)
    :threats => reports.all_threats(market)
    :sales => reports.sales(market)
    :fortunes => reports.fortunes(market)
    :rules => rules.trim_end().utf8_lossy()
    :help => help.trim_end().utf8_lossy()
  }
}
