expect dollars(1234567) == "$1,234,567"
expect percent(certain - 1) == "99%"
expect percent(0) == "0%" and percent(1) == "under 1%"

expect [33, 100, 166, 333, 1000, 6666, 100_000].map(length)
  == ["33 cm", "1 m", "1.6 m", "3.3 m", "10 m", "66 m", "1 km"]

expect dates(Period { month: :feb, first: 45, end: 59 }) == "15–28 Feb"
expect listed([]) == "" and listed(["a"]) == "a" and listed(["a", "b", "c"]) == "a, b and c"

expect months([:jul, :aug]) == "July and August"
expect months([:mar, :apr, :may, :sep]) == "March to May and September"
expect months([:jan, :feb, :nov, :dec]) == "November to February"
expect months(Month.all) == "every month"

test season {
  Month.all                            => "all year"
  [:jan]                               => "during January"
  [:feb, :may, :aug, :nov]             => "during February, May, August and November"
  [:jan, :feb, :nov, :dec]             => "from November to February"
  [:mar, :apr, :may, :oct, :nov, :dec] => "from March to May and from October to December"
  [:jan, :mar, :apr, :may, :sep]       => "during January, from March to May and during September"
}

// Reads back a phrase such as "March and November to January".
fn months_named(phrase: Str) -> List<Month> {
  if phrase == "every month" { return Month.all }
  var named = List<Month>()
  for part in phrase.replace(" and ", ", ").split_text(", ") {
    (first, last) = part.cut_text(" to ")
    from = Month.all.find_where(month => month.title == first) else return []
    to = Month.all.find_where(month => month.title == (last else first)) else return []
    for step in 0..=(to - from).floor_mod(12) { named.push(Month.all[(from + step) % 12]) }
  }

  named.sorted_by(month => Int(month))
}

test "however the blind months fall, the phrase names each of them once and no other" {
  for set in 1..(1 << 12) {
    blind = Month.all.filter(month => (set >> Int(month)) & 1 == 1)
    expect months_named(months(blind)) == blind
  }
}
