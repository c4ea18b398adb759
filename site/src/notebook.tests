import ./helpers { born_on, poem_of }
import ./page_helpers { notebook_text }
import ./verse

test "a new poem doesn't write over one that was saved ahead of the counter" {
  var notebook = Notebook()
  kept = Leaf { id: 1, poem: poem_of("how I wish.") }
  _ = notebook.save(kept, kept.poem)
  id = notebook.add(Poem(:pi))
  expect notebook.leaves == [kept, Leaf { id, poem: Poem(:pi) }]
}

test "a deleted poem's id isn't used again, since another tab may still have it open" {
  var notebook = Notebook()
  deleted = notebook.add(Poem(:pi))
  notebook.remove(deleted)
  expect notebook.add(Poem(:pi)) != deleted
}

test "a notebook that's saved reads back as it was" {
  var notebook = read_saved("not a notebook")
  first = notebook.add(poem_of("how I wish."))
  _ = notebook.add(poem_of("go. rivers", source: born_on(["1990-06-02"])))
  notebook.remove(notebook.add(Poem(:pi)))
  notebook.bookmark(first)
  expect read_saved(json.encode(notebook)) == notebook
}

test "a word of place that was saved with the tag of a word of time is read as a word of place" {
  poem = poem_of("I am here. I sometimes disappear. everywhere. I go soon.", source: born_on([
    "1990-04-12",
  ]))
  text = notebook_text(poem)
  expect text.contains(`"location"`)
  expect read_saved(text.replace(`"location"`, `"setting"`)).leaves == [Leaf { id: 0, poem }]
}

test "a poem that was saved before there were marks reads as it did, and is saved as it was" {
  slots: List<Text> = [
    `{"word":{"text":"yes","kind":{"tag":"interjection","takes_an":false}},"has_stop":false}`,
    `{"word":{"text":"I","kind":{"tag":{"subject":"i"},"takes_an":false}},"has_stop":false}`,
    `{"word":{"text":"sing","kind":{"tag":{"verb":["plain","maybe_object"]},"takes_an":false}},"has_stop":true}`,
    `{"has_stop":false}`,
    `{"word":{"text":"zebra","kind":{"tag":"noun","takes_an":false}},"has_stop":false}`,
  ]
  text = `{"leaves":[{"id":0,"poem":{"source":"pi","slots":[SLOTS]}}],"last_used":0,"next_id":1,"unread":[]}`.replace(
    "SLOTS",
    slots.join(","),
  )
  expect verse.text(read_saved(text).open_at(0).poem) == "Yes, I sing!\n_ zebra"
  expect json.encode(read_saved(text)) == text
}
