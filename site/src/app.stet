import icons { Icon }
import widgets/dialog
import widgets/shortcuts
import widgets/toasts
import widgets/tooltips
import ./board { Board }
import ./choice { HeldBlock }
import ./collection { Collection }
import ./controls { Controls }
import ./desk
import ./notebook
import ./picked { PickedWord }
import ./saving
import ./sheet { Sheet }
import ./sound
import ./status { Status }
import ./tray { Tray }

// A poem is only written over by `commit`, which goes through `changes.apply`, by Undo and Redo, or
// by `begin_poem`, which saves it as it is. These claims don't stop the functions that may store
// the notebook from replacing all of it.
claim never uses notebook.Notebook.save except [desk.save]

claim never uses desk.save except [desk.commit, desk.step_back, desk.step_forward, desk.begin_poem]

claim never uses Storage.set except [
  desk.save,
  desk.begin_poem,
  desk.open_poem,
  desk.delete_poem,
  saving.remove_old_copies,
  sound.toggle,
]

// A poem is only deleted once its writer has said yes.
claim before notebook.Notebook.remove(_, _) { dialog.confirm returned true }

type Shortcut = undo | redo

const commands = [
  shortcuts.Command { id: Shortcut.undo, label: "Undo", keys: "mod+z" },
  shortcuts.Command { id: Shortcut.redo, label: "Redo", keys: "mod+shift+z" },
]

view Page() {
  var listener = shortcuts.Listener()

  fn run_shortcut(event: KeyEvent) {
    match @listener.press(event, commands) else return {
      :undo => desk.step_back()
      :redo => desk.step_forward()
    }
  }

  <div class="app dark" on.keydown={run_shortcut(event)}>
    <header>
      <hgroup>
        <h1>"Poems the Length of Pi"</h1>
        <p>"Each word has as many letters as its digit, and 0 means ten."</p>
      </hgroup>
      <div class="actions"><Collection/><SoundSwitch/></div>
    </header>
    <main>
      <div class="workbench">
        <Board/>
        <Status/>
        <Controls/>
        <PickedWord/>
        <Tray/>
      </div>
      <Sheet/>
    </main>
    <HeldBlock/>
    <toasts.ToastList/>
    <tooltips.Tooltips/>
  </div>
}

view SoundSwitch() {
  live label = if sound.is_on { "Turn sound off" } else { "Turn sound on" }

  <button class="ghost icon" aria-label={@label} data-tip={@label} on.click={sound.toggle()}>
    <Icon name={if sound.is_on { icons.volume_2 } else { icons.volume_x }}/>
  </button>
}
