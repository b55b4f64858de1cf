// Passes that might be bought, with what they'd cost.
import ./satellites { Dollars }
import ./search { Purchase }

// Baskets share their purchases, so that joining two copies none.
type Contents = nothing | one(Purchase) | both(Frozen<Contents>, Frozen<Contents>)

pub type Basket {
  contents: Frozen<Contents>,
  // The price of each supplier's passes, before its order is raised to its minimum.
  pub readonly spends: List<Dollars>,
  pub readonly spent: Dollars,
}

pub fn Basket.empty(suppliers: Size) -> Basket {
  Basket { contents: Frozen.of(:nothing), spends: List.filled(suppliers, 0), spent: 0 }
}

pub fn Basket.adding(self, purchase: Purchase) -> Basket {
  var spends = copy @spends
  spends[purchase.offer.supplier] += purchase.offer.price
  Basket { contents: Frozen.of(:both(@contents, Frozen.of(:one(purchase)))), spends, spent: @spent + purchase.offer.price }
}

pub fn Basket.joined(self, other: Basket) -> Basket {
  Basket {
    contents: Frozen.of(:both(@contents, other.contents)),
    spends: List.filled_by(@spends.size, i => @spends[i] + other.spends[i]),
    spent: @spent + other.spent,
  }
}

pub fn Basket.purchases(self) -> List<Purchase> {
  var purchases = List<Purchase>()
  @contents.value.add_to(edit purchases)
  purchases
}

fn Contents.add_to(self, edit purchases: List<Purchase>) {
  match self {
    :nothing => {}
    :one(purchase) => purchases.push(purchase)
    :both(first, second) => {
      first.value.add_to(edit purchases)
      second.value.add_to(edit purchases)
    }
  }
}

// `minimums` has each supplier's smallest bill.
pub fn Basket.bill(self, minimums: [Dollars]) -> Int {
  var total = 0
  for supplier, spend in @spends {
    if spend > 0 { total += max(spend, minimums[supplier]) }
  }

  total
}

// What's spent with each supplier, counted no higher than its minimum. Nothing else about a basket
// bears on what more passes would add to its bill.
pub fn Basket.toward(self, minimums: [Dollars]) -> List<Int> {
  List.filled_by(@spends.size, i => min(@spends[i], minimums[i]))
}
