// All of someone's poems. Each keeps the digits that it was begun on, so choosing other digits
// starts a new poem, and never moves words onto them.
import json { Json }
import ./poem { Poem }
import ./words { Word }

pub data Leaf { key id: Int, poem: Poem }

pub data Notebook { leaves: List<Leaf> = [], last_used: Int = 0, next_id: Int = 1 }
pub Notebook is Json

// If that leaf has been deleted, this gives the newest. An empty notebook opens on HOW I WISH.
pub fn Notebook.open_at(self, id: Int) -> Leaf {
  @leaves.first_where(leaf => leaf.id == id)
    else @leaves.last()
    else Leaf { id: 0, poem: how_i_wish() }
}

pub fn Notebook.save(edit self, leaf: Leaf) {
  claim @leaves.has(leaf)
  claim every other in old @leaves { other.id == leaf.id or @leaves.has(other) }

  @last_used = leaf.id
  if @leaves.find_where(other => other.id == leaf.id) is some(at) {
    @leaves[at] = leaf
  } else {
    @leaves.push(leaf)
  }
}

// Returns the new leaf's id.
pub fn Notebook.add(edit self, poem: Poem) -> Int {
  id = @next_id
  @next_id += 1
  @save(Leaf { id, poem })
  id
}

fn how_i_wish() -> Poem {
  opening = [Word("how", :how), Word("I", :subject(:i)), Word("wish", :verb(:plain, :maybe_clause))]
  var begun = Poem(:pi)
  for at, word in opening { _ = begun.place(at, word) }
  begun
}
