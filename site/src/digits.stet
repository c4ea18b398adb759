// The numbers that a poem can follow, and how a digit becomes a word's length.
import json { Json }
import time { Date }

// A longer poem couldn't be read as a spiral on one sheet of paper.
pub const max_words = 314

const pi_text = """
  31415926535897932384626433832795028841971693993751058209749445923078164062862089
  98628034825342117067982148086513282306647093844609550582231725359408128481117450
  28410270193852110555964462294895493038196442881097566593344612847564823378678316
  52712019091456485669234603486104543266482133936072602491412737245870066063
  """

const pi_digits = digits_in(pi_text)

pub type Digit = Int where 0 <= it <= 9
pub type Length = Int where 1 <= it <= 10

pub fn letters_for(digit: Digit) -> Length {
  claim result % 10 == digit

  if digit == 0 { 10 } else { digit }
}

pub table DateOrder | label: Str {
  day_first         | "Day first"
  month_first       | "Month first"
  year_first        | "Year first"
}

pub fn DateOrder.write(self, date: Date) -> Text {
  match self {
    :day_first => "{date.day}.{date.month}.{date.year}"
    :month_first => "{date.month}/{date.day}/{date.year}"
    :year_first => "{date}"
  }
}

// Each order has its own separator, so a date that's written in another doesn't read.
fn DateOrder.read(self, text: Str) -> Date? {
  if self is :year_first { return Date.parse(text) }
  [first, second, year] =
    text.split(if self is :day_first { '.' } else { '/' }).list() else return none
  (day, month) = if self is :day_first { (first, second) } else { (second, first) }
  Date.of(try year.to_int(), try month.to_int(), try day.to_int())
}

pub proof fn date_reads_back(date: Date, order: DateOrder, other: DateOrder) {
  claim order.read(order.write(date)) == date
  claim other == order or other.read(order.write(date)) is none
}

// `dates` has the birthdays as they're written, and `digits` has one round of their digits.
pub data Birthdays { dates: List<Text>, digits: List<Digit> } where digits.size > 0

pub type Source = pi | birthdays(Birthdays)
pub Source is Json

// Returns none if there are no dates.
pub fn of_birthdays(birthdays: [Date], order: DateOrder) -> Source? {
  // The digits are those of the dates that the sheet names.
  claim if result is some(source) {
    source is :birthdays(made) and made.digits == digits_in(source.label())
  }

  claim if result is some(:birthdays(made)) {
    made.dates == birthdays.map(date => order.write(date))
  }

  dates = birthdays.map(date => order.write(date))
  digits = digits_in(dates.join(" & "))
  if digits.is_empty() { return none }
  Source.birthdays(Birthdays { dates, digits })
}

// The dates and the order that these were made from. No release has saved them but as text.
pub fn Birthdays.as_entered(self) -> (List<Date?>, DateOrder) {
  order = DateOrder.all.first_where(it => @dates.any(text => it.read(text) is not none))
    else DateOrder.day_first
  (@dates.map(text => order.read(text)), order)
}

pub proof fn birthdays_read_back(made: Birthdays, dates: [Date], order: DateOrder) {
  require not dates.is_empty() and made.dates == dates.map(date => order.write(date))
  claim made.as_entered().1 == order and made.as_entered().0 == dates.map(date => some(date))

  prove every i in 0..dates.size {
    every other: DateOrder {
      other.read(made.dates[i]) == if other == order { dates[i] } else { none }
    }
  } by {
    date_reads_back(dates[i], order, :day_first)
    date_reads_back(dates[i], order, :month_first)
    date_reads_back(dates[i], order, :year_first)
  }
}

// Birthdays run out quickly, so they go round again.
pub fn Source.digit(self, at: Int) -> Digit {
  require 0 <= at < max_words

  match self {
    :pi => pi_digits[at]
    :birthdays(birthdays) => birthdays.digits[at % birthdays.digits.size]
  }
}

pub fn Source.letters(self, at: Int) -> Length {
  require 0 <= at < max_words
  claim result == if @digit(at) == 0 { 10 } else { @digit(at) }

  letters_for(@digit(at))
}

pub fn Source.label(self) -> Text {
  match self {
    :pi => "π"
    :birthdays(birthdays) => birthdays.dates.join(" & ")
  }
}

fn digits_in(text: Str) -> List<Digit> { text.bytes.filter_map(byte => Digit.of(Int(byte) - '0')) }
