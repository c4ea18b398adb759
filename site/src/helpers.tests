import time { Date }
import ./digits { Birthdays, DateOrder, Digit, Source }
import ./grammar { State }
import ./lexicon
import ./poem { Poem }
import ./words { Letters, Word }

// If a spelling is both a noun and a verb, this gives the verb.
pub fn word(text: Str) -> Word { lexicon.look_up(text).last() else panic("not in the list") }

pub fn poem_of(text: Str, source: Source = :pi) -> Poem {
  var written = Poem(source)
  for at, part in text.words().list() {
    expect written.place(at, word(part.strip_suffix(".") else part))
    if part.ends_with(".") { written.toggle_stop(at) }
  }

  written
}

// Each word is a name that repeats one letter, and the letters take ten words each in turn.
pub fn poem_of_letters(letters: Str, count: Int, source: Source = :pi) -> Poem {
  var written = Poem(source)
  for at in 0..count {
    text = "{Char(letters[at / 10 % letters.size])}".repeat(source.letters(at))
    expect written.place(at, Word(Letters.of(text) else panic("not letters"), :name))
  }

  written
}

// The digits of dates such as "1990-04-12".
pub fn born_on(dates: [Str], order: DateOrder = :day_first) -> Source {
  digits.of_birthdays(dates.map(date => Date.parse(date) else panic("not a date")), order)
    else panic("no dates")
}

// Digits that needn't be those of any date. `dates` is only what the sheet calls them.
pub fn repeating(round: List<Digit>, dates: List<Text> = []) -> Source {
  Source.birthdays(Birthdays { dates, digits: round })
}

// Tries every reading of each word.
pub fn is_grammatical(sentence: Str) -> Bool {
  var states: List<State> = [:start]
  for text in sentence.words() {
    readings = lexicon.look_up(text)
    expect not readings.is_empty()
    states = states.flat_map(state => readings.filter_map(word => grammar.follow(state, word.kind)))
  }

  states.any(state => state.can_end())
}
