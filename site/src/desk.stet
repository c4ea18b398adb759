// The poem that's being written, and the place in it where the next word goes.
import ./advice { Advice }
import ./digits { max_words }
import ./lexicon
import ./poem { Poem }
import ./words { Word }

pub var draft = how_i_wish()
pub var cursor = 3

pub live is_full = @cursor == max_words

pub live advised = if @is_full {
  Advice {}
} else {
  advice.advise(@draft, @cursor, lexicon.shelves)
}

fn how_i_wish() -> Poem {
  opening = [Word("how", :how), Word("I", :subject(:i)), Word("wish", :verb(:plain, :maybe_clause))]
  var begun = Poem(:pi)
  for at, word in opening { _ = begun.place(at, word) }
  begun
}

pub fn place(word: Word) {
  if @draft.place(@cursor, word) { @cursor += 1 }
}
