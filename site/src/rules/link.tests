import ./examples { Example }

const maize =
  "plot.color.five_days.ashanti.50.50.mar-apr-may-jun-jul-aug-sep-oct.80.none.long_shots"

expect write(Example.maize.question()) == maize
expect write(Question { ..Example.maize.question(), budget: 12_000 }) == "usd12000.{maize}"
expect write(Question { ..Example.maize.question(), tax_rate: 18 }) == "tax18.{maize}"
expect write(Question { ..Example.maize.question(), budget: 0, tax_rate: 7 }) == "usd0.tax7.{maize}"

data Form {
  need: Need,
  subject: Subject,
  level: u8,
  left_out: List<u8>,
  budget: Budget?,
  tax_rate: Rate,
}

fn Form.question(self) -> Question {
  Question {
    need: Need {
      ..@need,
      subject_meters: @subject.meters,
      confidence: confidences[Int(@level) % confidences.size],
    },
    left_out: Set.of(@left_out.map(n => catalog[Int(n) % catalog.size].name)),
    budget: @budget,
    tax_rate: @tax_rate,
  }
}

test "any question that the form can ask reads back" (form: Form) {
  expect read(write(form.question())) == form.question()
}

test "no link is read once it's cut short, wherever that is" (form: Form) {
  link = write(form.question())
  for size in 0..link.size { expect read(link[..size]) is none }
}

test "a link that's cut short isn't taken for another question" {
  expect read(maize[..each(0..maize.size)]) is none
}

expect read(maize.replace("50.50", "0.50")) is none
expect read(maize.replace(".80.", ".100.")) is none
expect read(maize.replace("apr", "april")) is none

test "a budget that the field wouldn't take, or that's damaged, isn't read" {
  expect read("usd{each("", "-5", "+5", "05", "1,000", "12.50", "1000000000")}.{maize}") is none
}

test "a rate of tax that the field wouldn't take, or that's damaged, isn't read" {
  expect read("tax{each("", "-1", "+5", "0", "05", "7.5", "18%", "51", "18.tax18")}.{maize}")
    is none
}

test "a link from when the unticked satellites came last still opens its question" {
  maize_need = Example.maize.question().need
  expect read(maize.replace("none.long_shots", "long_shots.none")) == Question { need: maize_need }
  expect read(maize.replace("none.long_shots", "no_long_shots.fish_owl-ibis")) == Question {
    need: Need { ..maize_need, buys_long_shots: false },
    left_out: Set.of(["Fish Owl", "Ibis"]),
  }
}
