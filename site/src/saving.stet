// Keeps the notebook in the browser's storage, which other tabs share, and knows which poem is
// open.
import storage
import widgets/toasts
import ./notebook { Leaf, Notebook }
import ./poem { Poem }

const notebook_key = "notebook"

// A slot keeps a copy here of any text that it doesn't write back as it was, such as one with old
// tags.
const replaced_key = "{notebook_key}.replaced"

// `on.turn` runs when the open poem gives way to another, or to another tab's version of it.
pub helper saved_poems(on.turn) {
  // Earlier releases kept the notebook here. It stands in until the first save, and is then
  // removed.
  live left_by_earlier_release = storage.slot(notebook_key, Notebook(), from_text: read_notebook)

  // Unlike `:local`, this area outlasts a browser that's killed.
  live saved = storage.slot(
    notebook_key,
    @left_by_earlier_release.value,
    from_text: read_notebook,
    area: :unsent,
    on.outside_change: turn_to(@leaf.id),
  )

  pub live leaves = @saved.value.leaves
  pub live unread = @saved.value.unread
  pub live has_unsaved_changes = @saved.has_failed

  // The open poem, as this tab last read or wrote it.
  pub var leaf: Leaf = @saved.value.open_at(@saved.value.last_used)

  // What was stored when the latest save failed, which tells this tab's changes from another's.
  var stored_at_failure: Notebook? = none

  task tidy_storage {
    restart on @saved.found, @saved.has_failed

    remove_old_copies()
  }

  // The next save is then of a change to this version, whatever has been stored since.
  pub fn go_back_to(seen: Leaf) { @leaf = seen }

  pub fn save(poem: Poem) {
    seen = @leaf
    change(
      it => it.save(seen, poem),
      kept => {
        @leaf = kept
        if kept.id != seen.id { tell_of_both_versions() }
      },
    )
  }

  pub fn add(poem: Poem) { change(it => it.add(poem), id => turn_to(id)) }

  pub fn open(id: Int) { change(it => it.bookmark(id), _ => turn_to(id)) }

  pub fn delete(id: Int) { change(it => it.remove(id), _ => turn_to(@leaf.id)) }

  // Every change to the notebook is made here. `follow` then brings the open poem up to date.
  fn change<R: Owned>(make_change: pure fn(edit Notebook) -> R, follow: fn(R)) {
    follow(@saved.change(make_change))
    recover_from_failure()
  }

  // After a failed save, the slot refuses to save over what another tab stores, so the two have to
  // be merged.
  fn recover_from_failure() {
    earlier = @stored_at_failure.take()
    if not @saved.has_failed { return }
    stored = read_storage()
    if earlier is some(base) {
      id = @leaf.id
      @saved.set(notebook.merge(base, @saved.value, stored, id))
      @leaf.id = @saved.value.last_used
      if @leaf.id != id and base.open_at(id).id == id { tell_of_both_versions() }
      turn_to(@leaf.id)
    }

    if @saved.has_failed { @stored_at_failure = stored }
  }

  fn turn_to(id: Int) {
    newest = @saved.value.open_at(id)
    if newest == @leaf { return }
    @leaf = newest
    on.turn()
  }
}

fn read_notebook(text: Str) -> Notebook? { notebook.read_saved(text) }

fn read_storage() -> Notebook {
  text = Storage.get(:unsent, notebook_key) else Storage.get(:local, notebook_key)
  text.map(it => notebook.read_saved(it)) else Notebook()
}

// These would keep poems that have been deleted.
fn remove_old_copies() {
  claim before Storage.set(_, _, _) { Storage.get(:unsent, notebook_key) returned some(_) }

  if Storage.get(:unsent, notebook_key) is none { return }
  _ = Storage.set(:local, notebook_key, none)
  _ = Storage.set(:local, replaced_key, none)
  _ = Storage.set(:unsent, replaced_key, none)
}

fn tell_of_both_versions() {
  toasts.show("Another tab had changed this poem, so both versions are in My poems.")
}
