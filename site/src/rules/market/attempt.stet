// Both searches carry attempts through a period a day at a time, and try each choice on each day.
// They differ in which attempts they drop between days, and search.stet says why.
import ../chance { Chance, certain, miss_after }
import ./basket { Basket }
import ./goal { Goal, Market, Offer, Purchase, more_miss_less }

part proofs/attempt

// The passes that are bought up to some day, and the chance that they leave of no view so far in
// that day's period.
pub data Attempt { basket: Basket, miss: Chance }

// An attempt at a period that's just beginning.
pub fn Attempt.starting_with(basket: Basket) -> Attempt { Attempt { basket, miss: certain } }

// An attempt can go without on this day, or buy any one pass that could help it.
pub fn Attempt.choices(self, market: Market) -> List<Attempt> {
  claim every choice in result {
    choice.basket.bought() == @basket.bought()
      or (any offer in market.offers {
        choice.basket.bought() == @basket.bought() + [Purchase { day: market.day, offer }]
      })
  }

  claim every choice in result { choice.follows(self, market) }
  claim has_choices(result, self, market)

  var choices: List<Attempt> = [Attempt { ..self, miss: miss_after(@miss, market.free_chance) }]
  for offer in market.offers {
    if @miss > 0 and offer.chance > market.free_chance {
      choices.push(Attempt {
        basket: @basket.adding(Purchase { day: market.day, offer }),
        miss: miss_after(@miss, offer.chance),
      })
    }
  }

  choices
}
