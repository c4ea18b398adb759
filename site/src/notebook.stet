// All of someone's poems, each with its own digits, and the ways that saving may change them.
import json { Json, RawJson }
import ./lexicon
import ./poem { Poem, keeps_stops }
import ./words { Word }

pub data Leaf { key id: Int, poem: Poem }
pub Leaf is Json

// Other files can't write these fields, so a poem is only changed or lost in the ways claimed here.
pub type Notebook {
  pub readonly leaves: List<Leaf> = [],
  pub readonly last_used: Int = 0,
  next_id: Int = 1,
  // Saved text that couldn't be read. It's carried along, so that its writer can download it.
  pub readonly unread: List<Text> = [],
}
  claim every method except [save, remove] { @leaves.starts_with(old @leaves) }
  claim every method { @unread == old @unread }

pub Notebook is Json

pub fn Notebook.new() -> Notebook { Notebook {} }

// A saved notebook whose leaves haven't been read yet.
data Unopened {
  leaves: List<RawJson>,
  last_used: Int = 0,
  next_id: Int = 1,
  unread: List<Text> = [],
}

Unopened is Json

pub fn read_saved(text: Str) -> Notebook {
  var found = json.decode_saved<Notebook>(text) catch _ { salvage(text) }
  for edit leaf in found.leaves { tag_locations(edit leaf.poem) }
  found
}

const locations =
  lexicon.shelves.filter(shelf => shelf.kind.tag is :location).flat_map(shelf => shelf.words)

// Earlier releases saved "here" with the same tag as "soon".
fn tag_locations(edit poem: Poem) {
  claim poem.source == (old poem).source and keeps_stops(old poem, poem)
  claim every at: Int { poem.word_at(at)?.text == (old poem).word_at(at)?.text }

  for at in 0..poem.slots.size {
    if poem.word_at(at) is some(word) and word.kind.tag is :setting {
      if locations.first_where(it => it.text == word.text) is some(tagged) {
        _ = poem.place(at, tagged)
      }
    }
  }
}

// Reads each leaf by itself, so that a damaged one doesn't take the others with it.
fn salvage(text: Str) -> Notebook {
  saved = json.try_decode<Unopened>(text) else return Notebook { unread: [text] }
  var found = Notebook { last_used: saved.last_used, next_id: saved.next_id, unread: saved.unread }
  for raw in saved.leaves {
    match json.try_decode<Leaf>(raw.text()) {
      some(leaf) => found.leaves.push(leaf)
      none => found.unread.push(raw.text())
    }
  }

  found
}

// If that leaf has been deleted, this gives the newest. An empty notebook opens on HOW I WISH.
pub fn Notebook.open_at(self, id: Int) -> Leaf {
  claim @leaves.is_empty() or @leaves.has(result)
  claim if @leaves.any(leaf => leaf.id == id) { result.id == id }

  @leaves.first_where(leaf => leaf.id == id)
    else @leaves.last()
    else Leaf { id: 0, poem: how_i_wish() }
}

pub fn Notebook.bookmark(edit self, id: Int) { @last_used = id }

// Saves a change to the leaf that its writer has `seen`, and returns the leaf that now holds it.
// That's a new one if another tab has changed the poem meanwhile, so that both versions are kept.
pub fn Notebook.save(edit self, seen: Leaf, poem: Poem) -> Leaf {
  claim result.poem == poem and @leaves.has(result)
  claim @leaves.first_where(other => other.id == result.id) == result

  // Nothing is written over but what the writer was looking at.
  claim every other in old @leaves { other == seen or @leaves.has(other) }

  // And if that's still there, no second poem is made.
  claim if (old @leaves).first_where(other => other.id == seen.id) == seen {
    result.id == seen.id and @leaves.size == old @leaves.size
  }

  if @leaves.first_where(other => other.id == seen.id) is some(stored) and stored != seen {
    return Leaf { id: @add(poem), poem }
  }

  leaf = Leaf { id: seen.id, poem }
  @last_used = leaf.id
  if @leaves.find_where(other => other.id == leaf.id) is some(at) {
    @leaves[at] = leaf
  } else {
    @leaves.push(leaf)
  }

  leaf
}

// Returns the new leaf's id.
pub fn Notebook.add(edit self, poem: Poem) -> Int {
  claim @leaves == old @leaves + [Leaf { id: result, poem }]

  // So writing in the new poem can't write over an old one either.
  claim every other in old @leaves { other.id != result }

  // The counter can be behind, if a tab saved its poem just after the browser's data was cleared.
  id = max(@next_id, (@leaves.map(leaf => leaf.id).max() else 0) + 1)
  @next_id = id + 1
  @last_used = id
  @leaves.push(Leaf { id, poem })
  id
}

pub fn Notebook.remove(edit self, id: Int) {
  claim @leaves == (old @leaves).filter(leaf => leaf.id != id)

  @leaves.retain(leaf => leaf.id != id)
}

// A tab has changed `base` into `mine` and couldn't save it, while others have made it `stored`.
// This has the changes of both. Its bookmark is at the tab's open poem, which gets a new id if
// another tab has a different poem under its old one.
pub fn merge(base: Notebook, mine: Notebook, stored: Notebook, open_id: Int) -> Notebook {
  // A stored poem only goes if this tab changed or deleted that very version.
  claim every leaf in stored.leaves {
    result.leaves.has(leaf) or (base.open_at(leaf.id) == leaf and not mine.leaves.has(leaf))
  }

  // Every poem that this tab has begun or changed is kept.
  claim every leaf in mine.leaves {
    base.leaves.has(leaf) or result.leaves.any(kept => kept.poem == leaf.poem)
  }

  // And a poem that it has deleted or changed doesn't come back as it was.
  claim every leaf in result.leaves {
    mine.leaves.any(own => own.poem == leaf.poem)
      or (stored.leaves.has(leaf) and base.open_at(leaf.id) != leaf)
  }

  claim result.unread == stored.unread

  var merged = Notebook { ..stored, leaves: [], next_id: max(stored.next_id, mine.next_id) }
  for leaf in stored.leaves {
    if base.open_at(leaf.id) != leaf or mine.leaves.has(leaf) {
      merged.leaves.push(leaf)
    } else if mine.leaves.first_where(other => other.id == leaf.id) is some(changed) {
      merged.leaves.push(changed)
    }
  }

  var bookmark = open_id
  for leaf in mine.leaves {
    if base.leaves.has(leaf) or merged.leaves.has(leaf) { continue }
    if merged.leaves.any(other => other.id == leaf.id) {
      id = merged.add(leaf.poem)
      if leaf.id == open_id { bookmark = id }
    } else {
      merged.leaves.push(leaf)
    }
  }

  merged.bookmark(bookmark)
  merged
}

fn how_i_wish() -> Poem {
  opening = [Word("how", :how), Word("I", :subject(:i)), Word("wish", :verb(:plain, :maybe_clause))]
  var begun = Poem(:pi)
  for at, word in opening { _ = begun.place(at, word) }
  begun
}
