// A model of all that happens between two of the player's turns. Game.end_turn is proved to match
// it, so don't merge the two, however alike they look.
import ./market { Market, Whim, player_count }
import ./turns { Event }

pub data Play { market: Market, events: List<Event> }

// The play once the turn has been passed on `count` times, if the game gets that far.
pub spec fn after_turns(start: Market, whim: Whim, count: Int) -> Play? {
  if count <= 0 { return Play { market: start, events: [] } }
  next_turn(try after_turns(start, whim, count - 1), whim)
}

fn next_turn(play: Play, whim: Whim) -> Play? {
  var market = copy play.market, events = copy play.events
  if market.is_over() { return none }
  if market.end_turn(whim) is some(reckoning) {
    events.push(:tide_ended(reckoning))
    if market.is_over() { return Play { market, events } }
    events.push(:tide_began(market.tide(), market.signal))
  }

  if turns.play_rival(edit market) is some(moves) { events.append(moves) }
  Play { market, events }
}

// Whether the model gets from `start` to `end`, with just these events.
pub spec fn leads_to(start: Market, whim: Whim, end: Market, events: [Event]) -> Bool {
  after_turns(start, whim, end.turn - start.turn) is some(play)
    and play.market == end
    and play.events == events
}

// Whether each event of `a` that comes before the tide's end is at the same place in `b`.
pub spec fn agree_until_tide_ends(a: [Event], b: [Event]) -> Bool {
  every at in 0..a.size {
    b.get(at) == a[at] or any earlier in 0..=at { a[earlier] is :tide_ended(_) }
  }
}

// Until the tide ends, play is the same whatever the whim.
pub proof fn plays_agree(start: Market, a: Whim, a_count: Int, b: Whim, b_count: Int) {
  require a_count > turns_left(start), b_count > turns_left(start)

  claim if after_turns(start, a, a_count) is some(with_a)
      and after_turns(start, b, b_count) is some(with_b) {
    agree_until_tide_ends(with_a.events, with_b.events)
  }

  whim_is_hidden(start, a, b, turns_left(start))
  tide_ends_next(start, a, a_count)
}

// How many players come after the mover in this tide.
spec fn turns_left(market: Market) -> Int { player_count - 1 - market.turn % player_count }

// After the last of those has moved, the next event is the tide's end.
proof fn tide_ends_next(start: Market, whim: Whim, count: Int) {
  require count > turns_left(start)

  claim if after_turns(start, whim, count) is some(play) {
    after_turns(start, whim, turns_left(start)) is some(early)
      and early.events.is_prefix_of(play.events)
      and play.events.get(early.events.size) is some(:tide_ended(_))
  }

  whim_is_hidden(start, whim, whim, turns_left(start))
  if count - 1 > turns_left(start) { tide_ends_next(start, whim, count - 1) }
}

// No turn of this tide depends on the whim.
proof fn whim_is_hidden(start: Market, a: Whim, b: Whim, count: Int) {
  require 0 <= count < player_count - start.turn % player_count

  claim if after_turns(start, a, count) is some(with_a)
      and after_turns(start, b, count) is some(with_b) {
    identical(with_a, with_b)
  }

  claim if after_turns(start, a, count) is some(play) { play.market.turn == start.turn + count }

  if count > 0 { whim_is_hidden(start, a, b, count - 1) }
}
