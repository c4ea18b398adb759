import ./helpers { poem_of }

test "a new poem doesn't write over one that was saved ahead of the counter" {
  var notebook = Notebook()
  kept = Leaf { id: 1, poem: poem_of("how I wish.") }
  _ = notebook.save(kept, kept.poem)
  id = notebook.add(Poem(:pi))
  expect notebook.leaves == [kept, Leaf { id, poem: Poem(:pi) }]
}

test "a deleted poem's id isn't used again, since another tab may still have it open" {
  var notebook = Notebook()
  deleted = notebook.add(Poem(:pi))
  notebook.remove(deleted)
  expect notebook.add(Poem(:pi)) != deleted
}
