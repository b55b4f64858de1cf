// The answer to a question, and the claims about all that the page advises.
part of question

// `whole` is the advice that there would be with no limit. It can take a while to find, so it's
// kept for trying other budgets.
pub type Answer {
  pub readonly question: Question,
  pub readonly whole: Advice,
  pub readonly advice: Advice,
}
  claim identical(@whole, mix.recommend(@question.need, @question.allowed()))
  claim if @question.limit_on_bills() is some(limit) and @whole.sum_of_bills > limit {
    identical(@advice, short_mix.recommend_within(@question.need, @question.allowed(), limit))
  } else {
    identical(@advice, @whole)
  }

pub fn Question.answer(self) -> Answer {
  claim identical(result.question, self)

  // The total is the suppliers' bills plus the tax, and never exceeds the budget.
  claim result.total() == result.advice.orders.sum(order => order.bill.cost) + result.tax()
  claim result.total() == total_with_tax(sum_of_bills(@need, result.advice.bookings), @tax_rate)
  claim if @budget is some(limit) { result.advice.sum_of_bills <= result.total() <= limit }

  // No order that the budget could pay for, with its tax, covers more periods. If it's short and
  // long shots aren't wanted, none covers as many for less.
  claim if @budget is some(limit) {
    covers_most_with_tax(@need, @allowed(), limit, @tax_rate, result.advice.bookings)
  }

  claim if result.is_short() and not @need.buys_long_shots {
    costs_least(@need, @allowed(), result.advice.bookings)
  }

  // With no budget, or one that's enough, neither the budget nor the tax changes the order.
  claim identical(result.whole, mix.recommend(@need, @allowed()))
  claim if not (@budget is some(limit)
      and limit < total_with_tax(result.whole.sum_of_bills, @tax_rate)) {
    not result.is_short() and identical(result.advice, result.whole)
  }

  // A short budget buys no pass that could be dropped for the same chances.
  claim if result.is_short() { no_pass_is_idle(@need, result.advice.bookings) }

  // Orders go only to the catalog's satellites, and never to one that's unticked or can't show the
  // subject.
  claim every order in result.advice.orders {
    catalog.has(order.booking.satellite)
      and not @left_out.has(order.booking.satellite.name)
      and @need.can_use(order.booking.satellite)
  }

  // No supplier gets two orders, and each order is for passes that really take place.
  claim every later in 0..result.advice.orders.size {
    every earlier in 0..later {
      result.advice.orders[earlier].booking.satellite.supplier
        != result.advice.orders[later].booking.satellite.supplier
    }
  }

  claim every order in result.advice.orders {
    not order.booking.days.is_empty() and has_real_passes(@need, order.booking)
  }

  // Every free pass that's allowed and usable is taken.
  claim every satellite in catalog {
    if satellite.scene_price == 0
        and @need.can_use(satellite)
        and not @left_out.has(satellite.name) {
      takes_every_pass(@need, result.advice.bookings, satellite)
    }
  }

  // Unless the budget is short, each period reaches the confidence wherever the allowed satellites
  // could.
  claim result.is_short()
    or meets_need(
      @need,
      catalog.filter(satellite => not @left_out.has(satellite.name)),
      result.advice.bookings,
    )

  // No move of a paid pass would raise its period's chance, or keep that and widen its gaps.
  claim no_move_helps(@need, result.advice.bookings)

  // The figures are for this need, and for these bookings.
  claim can_be_ordered(@need, @allowed(), result.advice.bookings)
  claim result.advice.sum_of_bills == sum_of_bills(@need, result.advice.bookings)
  claim identical(result.advice, assess(@need, result.advice.bookings))

  proof satellites.catalog_has_no_repeats()
  prove satellites.have_distinct_names(@allowed())
  answer = @answer_from(mix.recommend(@need, @allowed()))
  spec advice = answer.advice
  if @limit_on_bills() is some(limit) {
    proof whole_covers_most(@need, @allowed(), limit, answer.whole.bookings)
  }

  proof bills_are_summed(@need, advice.bookings)
  prove advice.orders.size == advice.bookings.size
  prove every i, order in advice.orders { identical(order.booking, advice.bookings[i]) }
  prove is_each_booked_once(advice.bookings)
  prove every booking in advice.bookings { catalog.has(booking.satellite) }
  answer
}

fn Question.answer_from(self, whole: Advice) -> Answer {
  proved require identical(whole, mix.recommend(@need, @allowed()))

  limit = @limit_if_short_of(whole) else return Answer { question: self, whole, advice: whole }
  Answer { question: self, whole, advice: short_mix.recommend_within(@need, @allowed(), limit) }
}

// The limit on the bills, or none if the budget can pay for the whole advice.
fn Question.limit_if_short_of(self, whole: Advice) -> Dollars? {
  limit = try @limit_on_bills()
  if whole.sum_of_bills > limit { limit } else { none }
}

pub fn Answer.with_budget(self, budget: Budget?) -> Answer {
  claim identical(result.question, Question { ..@question, budget })

  Question { ..@question, budget }.answer_from(@whole)
}

pub fn Answer.tax(self) -> Int {
  claim if @question.tax_rate == 0 { result == 0 }

  tax_on(@advice.sum_of_bills, @question.tax_rate)
}

// What the ministry pays, with the tax.
pub fn Answer.total(self) -> Int { with_tax(@advice.sum_of_bills, @question.tax_rate) }

pub fn Answer.is_short(self) -> Bool { @question.limit_if_short_of(@whole) is not none }

// The uncovered periods that more money could cover.
pub fn Answer.periods_in_reach(self) -> Int { @whole.periods_covered() - @advice.periods_covered() }

// The periods that no money could cover.
pub fn Answer.periods_out_of_reach(self) -> Int {
  @whole.outlooks().size - @whole.periods_covered()
}
