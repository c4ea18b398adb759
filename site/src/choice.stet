// One block in the tray.
import icons { Icon }
import ./desk
import ./typing
import ./words { Word }

pub view Choice(word: Word, is_dead_end: Bool, ...button) {
  <button
    class="plain choice {if is_dead_end { "dead-end" } else { "block" }}"
    style.--paint={word.part().paint}
    on.click={choose(word)}
    on.pointerenter={desk.consider(word)}
    on.pointerleave={desk.consider(none)}
    on.focus={desk.consider(word)}
    on.blur={desk.consider(none)}
    ...
  >
    {word.text}
    if is_dead_end { <Icon name={icons.x}/> }
  </button>
}

fn choose(word: Word) {
  desk.place(word)
  typing.skip_word()
}
