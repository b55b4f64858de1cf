import ./question { Example }

const maize =
  "plot.color.five_days.ashanti.50.50.mar-apr-may-jun-jul-aug-sep-oct.80.long_shots.none"

expect write(Example.maize.question()) == maize

test "any question that the form can ask reads back" (
  drawn: Need,
  subject: Subject,
  level: u8,
  left_out: List<u8>,
) {
  need = Need {
    ..drawn,
    subject_meters: subject.meters,
    confidence: confidences[Int(level) % confidences.size],
  }

  question = Question {
    need,
    left_out: Set.of(left_out.map(n => catalog[Int(n) % catalog.size].name)),
  }

  expect read(write(question)) == question
}

test "a link that's cut short isn't taken for another question" {
  expect read(maize[..each(0..maize.size)]) is none
}

expect read(maize.replace("50.50", "0.50")) is none
expect read(maize.replace(".80.", ".100.")) is none
expect read(maize.replace("apr", "april")) is none
