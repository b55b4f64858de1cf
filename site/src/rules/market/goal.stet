// The problem that both searches are given: each period is a goal, with passes for sale on its
// days.
import ../calendar { Day }
import ../chance { Chance, certain, miss_after }
import ../satellites { Dollars }
import ../sky { Percent }

part proofs/goal

// A pass that's for sale. Suppliers are numbered by their place in the list of minimums.
pub data Offer { supplier: Size, price: Dollars, chance: Percent }

// The passes of one day. They share its cloud, so no more than one is worth buying.
pub data Market { day: Day, free_chance: Percent, offers: List<Offer> }

// The days of one period, and the largest chance of missing it that will do.
pub data Goal { markets: List<Market>, allowed_miss: Chance }

pub data Purchase { day: Day, offer: Offer }

pub spec fn Market.sells(self, purchase: Purchase) -> Bool {
  purchase.day == @day and @offers.has(purchase.offer)
}

pub spec fn Market.offer_of(self, supplier: Int) -> Offer? {
  @offers.first_where(offer => offer.supplier == supplier)
}

pub spec fn Goal.sells(self, purchase: Purchase) -> Bool {
  any market in @markets { market.sells(purchase) }
}

pub spec fn are_on_sale(goals: [Goal], purchases: [Purchase]) -> Bool {
  every purchase in purchases {
    any goal in goals { goal.sells(purchase) }
  }
}

// The day's chance once these passes are bought, which is that of its best pass.
pub spec fn Market.chance_with(self, purchases: [Purchase]) -> Percent {
  claim result >= @free_chance
  claim every purchase in purchases {
    if purchase.day == @day { purchase.offer.chance <= result }
  }

  claim result == @free_chance
    or (any purchase in purchases { purchase.day == @day and purchase.offer.chance == result })

  last = purchases.last() else return @free_chance
  earlier = @chance_with(purchases[..purchases.size - 1])
  if last.day == @day { max(earlier, last.offer.chance) } else { earlier }
}

// The chance of no view in the goal's first few days, once these passes are bought.
pub spec fn Goal.miss_with(self, purchases: [Purchase], days: Int) -> Chance {
  require 0 <= days <= @markets.size
  decreases days

  if days == 0 { return certain }
  miss_after(@miss_with(purchases, days - 1), @markets[days - 1].chance_with(purchases))
}

pub spec fn Goal.is_met_by(self, purchases: [Purchase]) -> Bool {
  @miss_with(purchases, @markets.size) <= @allowed_miss
}

pub fn Market.offer_from(self, supplier: Int) -> Offer? {
  claim result == @offer_of(supplier)

  @offers.first_where(offer => offer.supplier == supplier)
}
