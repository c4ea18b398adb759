import ./digits { Digit }
import ./helpers { repeating }
import ./verdict { Verdict, judge }
import ./words { Tag }

// A poem of first readings, on whatever digits its words need, and then on 5s.
fn unread(text: Str) -> Poem {
  parts = text.replace(".", "").words().list()
  digits = parts.filter_map(part => Digit.of(part.size % 10)) + [5, 5, 5, 5]
  var poem = Poem(repeating(digits))
  for at, part in parts {
    expect poem.place(at, first_reading(Letters.of(part.replace("_", "x")) else panic("a word")))
  }

  for at, part in parts {
    if part.starts_with("_") { poem.take_out(at) }
  }

  if text.ends_with(".") { poem.toggle_stop(parts.size - 1) }
  poem
}

fn read(text: Str) -> Poem {
  var poem = unread(text)
  read_sentence(edit poem, 0)
  poem
}

fn tags(poem: Poem) -> List<Tag> { poem.slots.filter_map(slot => slot.word?.kind.tag) }

test "a sentence is read so that it's whole, with a full stop or without" {
  text = each("Hope leaves fall", "We sail over rivers", "I have an honour", "a unison sleeps")
  expect judge(read(text + each("", ".")), 0) == :whole
}

test "a whole reading comes before one that could only be finished" {
  expect judge(unread("I adore her"), 0) == :unfinished
  expect judge(read("I adore her"), 0) == :whole
}

test "a sentence that can't be whole is read so that it can be finished, and its gaps stay gaps" {
  expect judge(read("I gallop toward"), 0) == :unfinished
  poem = read("we _____ gallop toward her.")
  expect judge(poem, 0) == :unfinished and poem.word_at(1) is none and poem.slots.size == 5
}

test "a sentence with no reading gets its cross as late as it can" {
  expect judge(read("I gallop toward the of rain."), 0) == :stuck(4)
}

test "a word is taken for a name only if it has a capital" {
  expect tags(read("Zorro sleeps."))[0] == :name and tags(read("zinc sleeps."))[0] == :mass
}

// The slow model tries each reading of every word, and asks the page's verdict on it.
fn verdicts(poem: Poem, at: Int) -> List<Verdict> {
  if at == poem.slots.size { return [judge(poem, 0)] }
  word = poem.word_at(at) else return verdicts(poem, at + 1)
  var options = lexicon.look_up(word.text).map(meaning => meaning.kind)
  if options.is_empty() {
    for use in Use.all { options.push(Kind { tag: use.tag, takes_an: false }) }
    options.extend([Kind { tag: :noun, takes_an: true }, Kind { tag: :adjective, takes_an: true }])
  }

  options.flat_map(kind => {
    var tried = copy poem
    expect tried.place(at, Word { ..word, kind })
    verdicts(tried, at + 1)
  })
}

fn merit(verdict: Verdict) -> Int {
  match verdict {
    :whole => 101
    :unfinished => 100
    :stuck(at) => at
    else => panic("the sentence has begun")
  }
}

type Pick = we | an | her | hope | leaves | fall | toward | zebra | gap

test "no reading does better than the one that's found" (picks: [Pick; 4], has_stop: Bool) {
  set_time_limit(120s)
  text = picks.map(pick => if pick is :gap { "_____" } else { pick.name }).join(" ")
  if picks[3] is :gap or picks.count(pick => pick is :zebra) > 2 { return }
  sentence = text + if has_stop { "." } else { "" }
  expect merit(judge(read(sentence), 0)) == verdicts(unread(sentence), 0).map(it => merit(it)).max()
}
