// Turns the text in the box into the poem.
import ./manuscript { Place }
import ./poem { Poem, Slot }
import ./reading
import ./verse
import ./words { Letters, Word }

// A text that can't be used changes nothing, and nor does the poem's own.
pub fn rewritten(poem: Poem, text: Str) -> Poem {
  found = manuscript.read(text)
  if found.problem(poem.source) is not none or found == manuscript.read(verse.text(poem)) {
    return poem
  }

  slots = List.filled_by(found.places.size, at => slot_for(found.places[at], poem.word_at(at)))
  var fresh = Poem.from_slots(poem.source, slots), start = 0
  while start < fresh.slots.size {
    if not has_same_sentence(poem, fresh, start) { reading.read_sentence(edit fresh, start) }
    start = fresh.sentence_limit(start)
  }

  fresh
}

fn slot_for(place: Place, was: Word?) -> Slot {
  Slot {
    word: Letters.of(place.text).map(text => word_for(text, was)),
    has_stop: place.mark?.ends_sentence else false,
    mark: place.mark,
    spacing: place.spacing,
  }
}

// A word that stays in its place keeps its reading, whatever its capitals.
fn word_for(text: Letters, was: Word?) -> Word {
  if was is some(word) and word.text.equals_no_case_ascii(text) {
    Word { ..word, text, is_as_written: true }
  } else {
    reading.first_reading(text)
  }
}

// Whether the sentence that begins at `start` was there before, as far as the grammar can tell.
fn has_same_sentence(before: Poem, after: Poem, start: Int) -> Bool {
  require 0 <= start < after.slots.size

  if start >= before.slots.size or before.sentence_start(start) != start { return false }
  before.sentence_limit(start) == after.sentence_limit(start)
    and spellings(before, start) == spellings(after, start)
}

fn spellings(poem: Poem, at: Int) -> List<Text?> {
  poem.frame(at).placed.map(word => word?.text.lower_ascii())
}
