import icons { Icon }
import widgets/shortcuts
import widgets/toasts
import widgets/tooltips
import ./desk
import ./views/calendar { Calendar }
import ./views/inspector { Inspector }
import ./views/summary { Summary }

type Shortcut = undo | redo

const commands: List<shortcuts.Command<Shortcut>> = [
  shortcuts.Command { id: Shortcut.undo, label: "Undo", keys: "mod+z" },
  shortcuts.Command { id: Shortcut.redo, label: "Redo", keys: "mod+shift+z" },
]

view Page() {
  var listener = shortcuts.Listener()

  fn run(shortcut: Shortcut) {
    match shortcut {
      :undo => desk.step_back()
      :redo => desk.step_forward()
    }
  }

  <div class="app" on.keydown={if @listener.press(event, commands) is some(id) { run(id) }}>
    <header class="top">
      <h1><Icon name={icons.layers}/>"Build Planner"</h1>
      <div class="tools"><UndoButtons/></div>
    </header>
    <main>
      <Summary/>
      <Calendar/>
      <Inspector/>
    </main>
    <toasts.ToastList/>
    <tooltips.Tooltips/>
  </div>
}

view UndoButtons() {
  <button
    class="icon ghost"
    aria-label="Undo"
    data-tip="Undo"
    disabled={not desk.can_undo}
    on.click={desk.step_back()}
  >
    <Icon name={icons.undo_2}/>
  </button>
  <button
    class="icon ghost"
    aria-label="Redo"
    data-tip="Redo"
    disabled={not desk.can_redo}
    on.click={desk.step_forward()}
  >
    <Icon name={icons.redo_2}/>
  </button>
}
