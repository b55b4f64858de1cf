// Passes that might be bought, with what they'd cost.
import ../satellites { Dollars }
import ./goal { Purchase }

// Baskets share their purchases, so that adding one or joining two baskets copies none.
type Contents =
  | nothing
  | after(Frozen<Contents>, Purchase)
  | both(Frozen<Contents>, Frozen<Contents>)

pub type Basket {
  contents: Frozen<Contents>,
  // The price of each supplier's passes, before its order is raised to its minimum.
  pub readonly spends: List<Dollars>,
  pub readonly spent: Dollars,
}
  claim every supplier, spend in @spends { spend == spend_with(@contents.value.listed(), supplier) }
  claim @spent == @spends.sum()

pub spec fn Basket.bought(self) -> [Purchase] { @contents.value.listed() }

spec fn Contents.listed(self) -> [Purchase] {
  match self {
    :nothing => []
    :after(earlier, purchase) => earlier.value.listed() + [purchase]
    :both(first, second) => first.value.listed() + second.value.listed()
  }
}

pub spec fn spend_with(purchases: [Purchase], supplier: Int) -> Int {
  purchases.sum(one => if one.offer.supplier == supplier { Int(one.offer.price) } else { 0 })
}

// What a supplier bills for passes of this price.
pub spec fn charge(spend: Int, minimum: Int) -> Int {
  if spend > 0 { max(spend, minimum) } else { 0 }
}

pub spec fn Basket.billed(self, minimums: [Dollars]) -> Int {
  require @spends.size == minimums.size

  range_list(0, minimums.size).sum(supplier => charge(@spends[supplier], minimums[supplier]))
}

pub fn Basket.empty(suppliers: Size) -> Basket {
  claim result.bought() == [] and result.spends.size == suppliers

  Basket { contents: Frozen.of(:nothing), spends: List.filled(suppliers, 0), spent: 0 }
}

pub fn Basket.adding(self, purchase: Purchase) -> Basket {
  claim result.bought() == @bought() + [purchase] and result.spends.size == @spends.size
  claim every i, spend in result.spends {
    spend == @spends[i] + (if i == purchase.offer.supplier { Int(purchase.offer.price) } else { 0 })
  }

  var spends = copy @spends
  spends[purchase.offer.supplier] += purchase.offer.price
  Basket {
    contents: Frozen.of(:after(@contents, purchase)),
    spends,
    spent: @spent + purchase.offer.price,
  }
}

pub fn Basket.joined(self, other: Basket) -> Basket {
  require other.spends.size == @spends.size
  claim result.bought() == @bought() + other.bought() and result.spends.size == @spends.size
  claim every i, spend in result.spends { spend == @spends[i] + other.spends[i] }
  claim result.spent == @spent + other.spent

  Basket {
    contents: Frozen.of(:both(@contents, other.contents)),
    spends: List.filled_by(@spends.size, i => @spends[i] + other.spends[i]),
    spent: @spent + other.spent,
  }
}

pub fn Basket.purchases(self) -> List<Purchase> {
  claim result == @bought()

  var purchases = List<Purchase>()
  @contents.value.add_to(edit purchases)
  purchases
}

fn Contents.add_to(self, edit purchases: List<Purchase>) {
  claim purchases == old purchases + @listed()

  match self {
    :nothing => {}
    :after(earlier, purchase) => {
      earlier.value.add_to(edit purchases)
      purchases.push(purchase)
    }
    :both(first, second) => {
      first.value.add_to(edit purchases)
      second.value.add_to(edit purchases)
    }
  }
}

// `minimums` has each supplier's smallest bill.
pub fn Basket.bill(self, minimums: [Dollars]) -> Int {
  require @spends.size == minimums.size
  claim result == @billed(minimums)

  var total = 0
  for supplier, spend in @spends {
    if spend > 0 { total += max(spend, minimums[supplier]) }
  }

  total
}

// What's spent with each supplier, counted no higher than its minimum. Nothing else about a basket
// bears on what more passes would add to its bill.
pub fn Basket.toward(self, minimums: [Dollars]) -> List<Int> {
  List.filled_by(@spends.size, i => min(@spends[i], minimums[i]))
}

// Negative, zero or positive, as its `toward` is before, equal to or after the other's. It builds
// neither list, since a search sorts by this.
pub fn Basket.compare_toward(self, other: Basket, minimums: [Dollars]) -> Int {
  claim if @spends.size == minimums.size == other.spends.size {
    (result == 0) == (every i, minimum in minimums {
      min(@spends[i], minimum) == min(other.spends[i], minimum)
    })
  }

  for i, minimum in minimums {
    if @spends[i] == other.spends[i] { continue }
    difference = min(@spends[i], minimum) - min(other.spends[i], minimum)
    if difference != 0 { return difference }
  }

  0
}
