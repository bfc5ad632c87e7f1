import icons { Icon }
import widgets/dialog
import widgets/shortcuts
import widgets/tabs
import widgets/toasts
import widgets/tooltips
import ./asking
import ./desk
import ./hand
import ./views/calendar { Calendar }
import ./views/inspector { Inspector }
import ./views/order_book { OrderBook }
import ./views/order_form { OrderForm }
import ./views/plan_menu { PlanMenu }
import ./views/preview { DragCard }
import ./views/summary { Summary }
import ./views/tray { Tray }
import ./views/workshop { Workshop }

// Every drop and edit goes through try_change, and so has the claims of past.apply_as_agreed. Only
// Undo, Redo, the plan menu and Place all put a whole plan in the saved one's place. The only other
// save is that of stale_settings.drop_stale_settings.
claim never uses Storage.set except [
  desk.try_change,
  desk.save_present_settings,
  desk.replace_plan,
  desk.step_back,
  desk.step_forward,
]

claim never uses desk.replace_plan except [plan_menu.switch_to, tray.place_all]

// The plan is only swapped for another once the person has agreed to that.
claim before plan_menu.switch_to(_, _) { dialog.confirm returned true }

// Leave to alter some builds' past is only given after a yes to the question about those builds.
claim before desk.try_change(_, agreed) {
  agreed.is_empty()
    or (asking.agrees_to_alter(agreed) returned true and dialog.confirm returned true)
}

table Screen | label: Str {
  builds     | "Builds"
  orders     | "Orders"
  workshop   | "Workshop"
}

var screen = Screen.builds

type Shortcut = undo | redo | let_go

live commands = [
  shortcuts.Command { id: Shortcut.undo, label: "Undo", keys: "mod+z" },
  shortcuts.Command { id: Shortcut.redo, label: "Redo", keys: "mod+shift+z" },
  shortcuts.Command { id: Shortcut.let_go, label: "Cancel a drag", keys: "escape" },
]

view Page() {
  var listener = shortcuts.Listener()
  var is_adding_order = false

  fn run(shortcut: Shortcut) {
    match shortcut {
      :undo => desk.step_back()
      :redo => desk.step_forward()
      :let_go => hand.let_go()
    }
  }

  <div
    class="app"
    class.dragging={hand.held is not none}
    on.touchmove={if hand.held is not none { event.prevent_default() }}
    on.keydown={if @listener.press(event, @commands) is some(id) { run(id) }}
  >
    <header class="top">
      <h1><Icon name={icons.layers}/>"Build Planner"</h1>
      <tabs.Tabs
        id="screens"
        class="screens"
        aria-label="Screens"
        items={Screen.all}
        selected={@screen}
        on.select={@screen = value}
      >
        view label(choice) { "{choice.label}" }
      </tabs.Tabs>
      <div class="tools">
        <UndoButtons/>
        <PlanMenu/>
        <button class="primary" on.click={@is_adding_order = true}>
          <Icon name={icons.plus}/>"New order"
        </button>
      </div>
      if desk.is_save_unreadable {
        <p class="alert warning">
          "The plan that was saved here couldn't be read, so this is the example. The folder button can download the unreadable save."
        </p>
      }
    </header>
    <main>
      <Summary/>
      <tabs.Panel id="screens" class="screen"><OpenScreen/></tabs.Panel>
    </main>
    if @is_adding_order {
      <OrderForm id={none} on.close={@is_adding_order = false}/>
    }
    if hand.held is some(held) { <DragCard held={held}/> }
    <dialog.ConfirmDialog/>
    <toasts.ToastList/>
    <tooltips.Tooltips/>
  </div>
}

view OpenScreen() {
  fn show_build(id: Int) {
    desk.show_build(id)
    @screen = :builds
  }

  match @screen {
    :builds => {
      <Calendar/>
      <div class="bench"><Tray/><Inspector/></div>
    }
    :orders => <OrderBook on.show_build={show_build(value)}/>
    :workshop => {}
  }

  // This is only ever hidden, so that its forms keep what hasn't been saved yet.
  <div hidden={@screen != :workshop}><Workshop/></div>
}

view UndoButtons() {
  <button
    class="icon ghost"
    aria-label="Undo"
    data-tip="Undo"
    disabled={not desk.can_undo}
    on.click={desk.step_back()}
  >
    <Icon name={icons.undo_2}/>
  </button>
  <button
    class="icon ghost"
    aria-label="Redo"
    data-tip="Redo"
    disabled={not desk.can_redo}
    on.click={desk.step_forward()}
  >
    <Icon name={icons.redo_2}/>
  </button>
}
