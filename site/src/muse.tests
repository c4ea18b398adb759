import time
import ./advice
import ./digits { Source }
import ./grammar
import ./helpers { born_on, poem_of, word }

test "the muse can fill the sheet with whole sentences" {
  set_time_limit(120s)

  // The second has four 1s as its last digits, and no sentence ends in a one-letter word.
  (source, longest) =
    each((Source.pi, 314), (born_on(["2011-11-11"]), 310), (born_on(["2000-10-20"]), 314))
  var poem = Poem(source)
  var rng = random.new(1)
  while verdict.judge(poem, poem.slots.size) is not :no_room {
    start = poem.slots.size
    finish_sentence(edit poem, start, edit rng)
    expect grammar.is_sentence(poem.slots[start..].filter_map(slot => slot.word))
    expect poem.has_stop(poem.slots.size - 1)
  }

  expect poem.word_count() == longest
}

test "in an earlier sentence the muse fills the gaps and nothing else" (seed: u8) {
  original = poem_of("how I wish I could hibernate. we")
  var poem = copy original, rng = random.new(seed)
  poem.take_out(4)
  finish_sentence(edit poem, 4, edit rng)
  expect verdict.judge(poem, 0) == :whole
  expect poem.place(4, word("could")) and poem == original
}

// Asks the tray afresh at each gap, and draws from all that it suggests.
fn finish_slowly(take poem: Poem, at: Int, edit rng: Rng) -> Poem {
  if verdict.judge(poem, at) is :no_room | :stuck(_) { return poem }
  start = poem.sentence_start(at)
  for next in start..min(poem.slots.size + rng.between(3, 6), poem.sentence_limit(at)) {
    if poem.word_at(next) is not none { continue }
    suggested = advice.advise(poem, next, lexicon.shelves).suggested
    parts = Part.all.filter(part => suggested.any(it => it.part() == part))
    part = parts[rng.weighted(parts.map(it => fondness(it))) else break]
    choices = suggested.filter(it => it.part() == part)
    used = poem.slots.filter_map(slot => slot.word).map(it => (it.text.lower_ascii(), it.kind))
    weights = choices.map(it => if used.has((it.text.lower_ascii(), it.kind)) {
      0.05
    } else if it.kind.tag is :name {
      0.3
    } else {
      1.0
    })

    expect poem.place(next, choices[rng.weighted(weights) else panic("no choices")])
  }

  verdict.with_ending(poem, start, rng.below(1000))
}

test "the muse draws just as it would from the tray's suggestions, whichever places are gaps" (
  seed: u16,
  gaps: [Bool; 14],
  born: time.Date?,
) {
  set_time_limit(120s)
  var poem = Poem(if born is some(date) { born_on(["{date}"]) } else { :pi })
  var rng = random.new(seed)
  for _ in 0..2 { finish_sentence(edit poem, poem.slots.size, edit rng) }
  if seed % 2 == 0 { poem.toggle_stop(poem.slots.size - 1) }
  for at, is_gap in gaps {
    if is_gap { poem.take_out(at) }
  }

  at = rng.below(poem.slots.size + 1)
  var same_rng = copy rng
  expected = finish_slowly(copy poem, at, edit same_rng)
  finish_sentence(edit poem, at, edit rng)
  expect poem.slots.map(slot => slot.word) == expected.slots.map(slot => slot.word)
}
