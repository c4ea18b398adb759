// The kind and the article of the word that's been picked in the poem, which its writer can change.
import ./desk
import ./kinds
import ./words { Kind, Word }

pub view PickedWord() {
  word = desk.draft.word_at(desk.cursor) else return

  <div class="picked" tabindex="-1" key={desk.cursor}>
    <span>"“{word.text}” is{if kinds.is_guessed(word) { " guessed to be" } else { "" }}"</span>
    <select
      aria-label="Kind of word"
      value={kinds.hint(word.kind.tag)}
      on.change={choose_tag(word, value)}
    >
      for tag in kinds.tags_for(word) key tag {
        <option value={kinds.hint(tag)}>{kinds.hint(tag)}</option>
      }
    </select>
    if word.kind.tag is :noun | :adjective {
      <select
        aria-label="Article"
        value={if word.kind.takes_an { "an" } else { "a" }}
        on.change={desk.give_kind(Kind { ..word.kind, takes_an: value == "an" })}
      >
        <option value="a">"a {word.text}"</option>
        <option value="an">"an {word.text}"</option>
      </select>
    }
    if kinds.is_guessed(word) {
      <button on.click={desk.give_kind(word.kind)}>"That's right"</button>
    }
  </div>
}

fn choose_tag(word: Word, hint: Str) {
  tag = kinds.tags_for(word).first_where(it => kinds.hint(it) == hint) else return
  desk.give_kind(kinds.under_tag(word, tag))
}
