// Takes off sale the passes of any supplier that another can always stand in for.
import ../satellites { Dollars }
import ./basket { charge }
import ./goal { Goal, Market }
import ./picks {
  can_meet, is_picked, loses_nothing, meets_enough_within, pick_on, picked, picked_chance,
  picked_miss, picked_price, spend_on, spend_over,
}

part proofs/outclassed

// Each supplier multiplies a search's work, so those that can't be needed are left out.
pub fn without_outclassed(all_goals: [Goal], minimums: [Dollars]) -> List<Goal> {
  claim result.size == all_goals.size
  claim every i, goal in result { goal.narrows(all_goals[i]) }
  claim loses_nothing(result, all_goals, minimums)

  var goals = all_goals.list()
  for supplier in 0..minimums.size {
    for rival in 0..minimums.size {
      if minimums[rival] < minimums[supplier] and always_matches(goals, rival, supplier) {
        spec before = goals
        goals = goals.map(goal => goal_without(goal, supplier))
        proof rival_takes_over(goals, before, rival, supplier, minimums)
        break
      }
    }
  }

  goals
}

fn goal_without(goal: Goal, supplier: Int) -> Goal {
  claim is_goal_without(result, goal, supplier)

  Goal { ..goal, markets: goal.markets.map(market => market_without(market, supplier)) }
}

fn market_without(market: Market, supplier: Int) -> Market {
  claim is_market_without(result, market, supplier)

  Market { ..market, offers: market.offers.filter(offer => offer.supplier != supplier) }
}

// Whether the rival has a pass that sees as much and costs no more, whenever the supplier has one.
fn always_matches(goals: [Goal], rival: Int, supplier: Int) -> Bool {
  claim if result {
    every goal in goals {
      every market in goal.markets { is_market_matched(market, rival, supplier) }
    }
  }

  for goal in goals {
    for market in goal.markets {
      offer = market.offer_from(supplier) else continue
      other = market.offer_from(rival) else return false
      if other.price > offer.price or other.chance < offer.chance { return false }
    }
  }

  true
}
