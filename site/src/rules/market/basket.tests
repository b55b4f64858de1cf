import ./goal { Offer }

type Small = Int where 0 <= it <= 3

fn basket_spending(spends: [Small]) -> Basket {
  var basket = Basket.empty(spends.size)
  for supplier, price in spends {
    basket = basket.adding(Purchase { day: 0, offer: Offer { supplier, price, chance: 100 } })
  }

  basket
}

test "baskets compare as their spending toward the minimums does" (
  spends: [Small; 3],
  other_spends: [Small; 3],
) {
  minimums: List<Dollars> = [2, 0, 3]
  (one, other) = (basket_spending(spends), basket_spending(other_spends))
  order = one.compare_toward(other, minimums)
  expect (order < 0) == (one.toward(minimums) < other.toward(minimums))
  expect (order > 0) == (one.toward(minimums) > other.toward(minimums))
}
