// A line that says what the next word needs, and how the sentence stands.
import ./desk
import ./typing
import ./verdict { Verdict }

pub view Status() {
  <p
    role="status"
    class="status-line"
    class.stuck={desk.judged is :stuck(_) or typing.complaint is not none}
  >
    <strong>{need()}</strong>
    if not desk.is_full { " {typing.complaint else remark(desk.judged)}" }
  </p>
}

fn need() -> Text {
  if desk.is_full { return "That's the last digit that fits on the sheet." }
  letters = desk.draft.source.letters(desk.cursor).with_noun("letter", "letters")
  if desk.draft.word_at(desk.cursor) is some(word) { return "Swap “{word.text}”: {letters}." }
  if desk.is_at_end { "Next: {letters}." } else { "Fill the gap: {letters}." }
}

fn remark(judged: Verdict) -> Text {
  match judged {
    :unbegun => "A new sentence begins here."
    :no_room => "No sentence fits on the digits that are left, so this is a good place to end."
    :unfinished => "This sentence can still be finished."
    :whole if not desk.is_at_end => "The other words stay on their digits."
    :whole if desk.advised.suggested.is_empty() =>
      "Nothing can follow this sentence, so give it a full stop."
    :whole => "That's a sentence. Give it a full stop, or carry on."
    :stuck(at) => "Dead end: the grammar can't get past word {at + 1}. Change a word, or put a full stop and go on."
  }
}
