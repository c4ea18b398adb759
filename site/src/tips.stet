// How to play, which the tray shows while a poem is still short.
import icons { Icon }

pub view Tips() {
  <ul class="tips">
    <li>
      <h4><Icon name={icons.hand}/>"Slide a word in"</h4>
      "Click a block, or drag it up to the rails. You can type words of your own, too."
    </li>
    <li>
      <h4><Icon name={icons.telescope}/>"Look ahead"</h4>
      "Every suggested word can still end in a sentence. Point at one to see a way."
    </li>
    <li>
      <h4><Icon name={icons.replace}/>"Change your mind"</h4>
      "Click a word in the poem to swap it or take it out. The rest stay on their digits."
    </li>
  </ul>
}
