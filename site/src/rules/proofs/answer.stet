// Why more money never covers fewer periods, and why a question has just one answer.
part of question

proof fn whole_covers_most(
  need: Need,
  allowed: [Satellite],
  limit_on_bills: Int,
  whole: [Booking],
) {
  require meets_need(need, allowed, whole)
  claim covers_most(need, allowed, limit_on_bills, whole)
}

// More money never covers fewer periods, and nor does having no limit.
pub proof fn more_money_covers_no_fewer(poorer: Answer, richer: Answer, less: Budget) {
  spec question = richer.question

  require identical(richer, question.answer())
  require identical(poorer, Question { ..question, budget: less }.answer())
  require less <= (question.budget else less)

  claim covered_count(question.need, poorer.advice.bookings)
    <= covered_count(question.need, richer.advice.bookings)

  if question.budget is none {
    whole_covers_most(
      question.need,
      question.allowed(),
      most_before_tax(less, question.tax_rate),
      richer.advice.bookings,
    )
  }

  prove covers_most_with_tax(
    question.need,
    question.allowed(),
    question.budget else less,
    question.tax_rate,
    richer.advice.bookings,
  )
}

// However an answer was reached, it's the one that asking its question gives.
pub proof fn each_question_has_one_answer(answer: Answer) {
  claim if answer.question.answer() returns again { identical(answer, again) }
}
