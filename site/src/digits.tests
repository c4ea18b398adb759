import ./helpers { born_on }

fn first_digits(source: Source, count: Int) -> Text {
  List.filled_by(count, at => "{source.digit(at)}").join("")
}

// This is Rabinowitz and Wagon's spigot, which gives four digits a round.
fn computed_pi() -> Text {
  var remainders = List.filled(1121, 2000), carry = 0, digits = ""
  for round in 0..80 {
    var sum = 0
    for i in reverse 1..=1120 - 14 * round {
      sum = sum * i + remainders[i] * 10_000
      remainders[i] = sum % (2 * i - 1)
      sum /= 2 * i - 1
    }

    digits.add((carry + sum / 10_000).zero_pad(4))
    carry = sum % 10_000
  }

  digits
}

test "every digit of pi agrees with a calculation" {
  expect first_digits(:pi, max_words) == computed_pi().first_bytes(max_words)
}

test "pi's first zero asks for ten letters" {
  expect Source.pi.digit(32) == 0 and Source.pi.letters(32) == 10
}

test "a birthday is read in the chosen order, and goes round again" {
  expect first_digits(born_on(["1990-07-25"], order: :day_first), 9) == "257199025"
  expect first_digits(born_on(["1990-07-25"], order: :month_first), 9) == "725199072"
  expect first_digits(born_on(["1990-07-25"], order: :year_first), 9) == "199007251"
}

test "several birthdays follow each other" {
  source = born_on(["1990-07-25", "2004-10-03"], order: :day_first)
  expect first_digits(source, 16) == "2571990310200425"
  expect source.label() == "25.7.1990 & 3.10.2004"
}

expect of_birthdays([], :day_first) is none

// The dates' digits, worked out from their numbers and not from how they're written.
fn spelled_digits(number: Int, at_least: Int) -> List<Int> {
  if number == 0 and at_least <= 0 { return [] }
  spelled_digits(number / 10, at_least - 1) + [number % 10]
}

test "any birthdays give their own digits, all the way to the last word" (
  first: Date,
  others: List<Date>,
  order: DateOrder,
) {
  dates = [first] + others
  round = dates.flat_map(date => match order {
    :day_first => [date.day, date.month, date.year].flat_map(n => spelled_digits(n, 1))
    :month_first => [date.month, date.day, date.year].flat_map(n => spelled_digits(n, 1))
    :year_first => spelled_digits(date.year * 10_000 + date.month * 100 + date.day, 8)
  })

  source = of_birthdays(dates, order) else panic("there's a date")
  for at in 0..max_words { expect source.digit(at) == round[at % round.size] }
}

fn entered(source: Source) -> (List<Date>, DateOrder) {
  :birthdays(birthdays) = source else panic("not birthdays")
  (dates, order) = birthdays.as_entered()
  (dates.map(date => date else panic("a date wasn't read")), order)
}

test "any birthdays read back as the dates and the order that they were made from" (
  first: Date,
  others: List<Date>,
  order: DateOrder,
) {
  dates = [first] + others
  expect entered(of_birthdays(dates, order) else panic("there's a date")) == (dates, order)
}

test "the birthdays of twins, of early years and with the same digits read back as they were made" {
  order = each(DateOrder.all)
  dates = ["1990-12-01", "1990-02-11", "1990-04-04", "1990-04-04", "0090-01-02", "2000-02-29"]
  (found, found_order) = entered(born_on(dates, order: order))
  expect found.map(date => "{date}").join(" ") == dates.join(" ") and found_order == order
}
