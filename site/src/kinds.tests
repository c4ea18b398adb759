test "each kind is named by a word of the list that is of that kind" {
  for shelf in lexicon.shelves {
    example = hint(shelf.kind.tag).cut_last(' ').1 else panic("no example")
    expect lexicon.look_up(example).map(word => word.kind.tag) == [shelf.kind.tag]
  }
}

test "a kind that an earlier release saved was its writer's, unless it's listed" {
  expect is_given(Word("zebra", :noun)) and is_given(Word("dream", :adjective))
  expect is_given(Word("owl", :noun).with_other_article())
  expect not is_given(Word("dream", :noun))
}
