import ./words { Tag }

fn accepts(tags: [Tag]) -> Bool { is_sentence(tags.map(tag => Word("word", tag))) }

test "a sentence needs a verb, and the verb needs what it takes" {
  expect not accepts([])
  expect not accepts([:the, :noun])
  expect accepts([:the, :noun, :verb(:past, :nothing)])
  expect not accepts([:the, :noun, :verb(:past, :nothing), :mass])
  expect not accepts([:the, :noun, :verb(:past, :object)])
  expect accepts([:the, :noun, :verb(:past, :object), :mass])
}

test "a verb agrees with its subject, and not with the nearest noun" {
  expect accepts([:the, :noun, :of, :plural, :verb(:third_person, :nothing)])
  expect not accepts([:the, :noun, :of, :plural, :verb(:plain, :nothing)])
}

test "a and an go by the sound of the next word" {
  sleeps = Word("sleeps", :verb(:third_person, :nothing))
  (a, an, owl) = (Word("a", :a), Word("an", :an), Word("owl", :noun))
  expect is_sentence([an, owl, sleeps]) and not is_sentence([a, owl, sleeps])
  expect is_sentence([a, Word("pale", :adjective), owl, sleeps])
  expect not is_sentence([an, Word("pale", :adjective), owl, sleeps])
}
