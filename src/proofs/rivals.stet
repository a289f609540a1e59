// Why playing a rival's plan leads to the market that they imagined.
part of rivals

spec fn after_deals(start: Market, deals: [Deal]) -> Market? {
  latest = deals.last() else return start
  after_action(try after_deals(start, deals[..deals.size - 1]), latest.posted_at(0))
}

// Whatever prices the deals are given, and whatever is posted after them, only prices differ.
proof fn prices_change_nothing_else(start: Market, deals: [Deal], actions: [Action]) {
  require deals.size <= actions.size
  require every at, action in actions {
    if at < deals.size { action == deals[at].posted_at(action.price) } else { action.verb == :post }
  }

  claim if after_deals(start, deals) is some(dealt) and after_actions(start, actions) is some(end) {
    only_changes_movers_prices(dealt, end)
  }

  last = actions.size - 1
  if actions.size > deals.size {
    prices_change_nothing_else(start, deals, actions[..last])
  } else if actions.size > 0 {
    prices_change_nothing_else(start, deals[..last], actions[..last])
  }
}

proof fn only_named_lots_change(start: Market, actions: [Action], goal: Market) {
  require prices_stand(goal, actions)

  claim if after_actions(start, actions) is some(end) {
    every plate: Plate {
      if any action in actions { action.plate == plate } {
        end.lots[plate]?.price == goal.lots[plate]?.price
      } else {
        end.lots[plate] == start.lots[plate]
      }
    }
  }

  if actions.size > 0 {
    only_named_lots_change(start, actions[..actions.size - 1], goal)
  }
}
