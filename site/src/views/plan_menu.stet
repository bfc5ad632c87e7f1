// Passing the plan on as a file, and starting afresh.
import browser
import icons { Icon }
import json
import uploads
import widgets/menus
import widgets/toasts
import ../desk
import ../rules/plan { Plan }
import ../rules/sample

pub view PlanMenu() {
  <menus.Popover
    class="icon ghost"
    aria-label="Plan file"
    data-tip="Save, open or clear the plan"
    popup_label="This plan"
  >
    view label() { <Icon name={icons.folder_open}/> }
    <div class="stack" style.--gap="0.4rem">
      <small class="muted">"The plan is kept in this browser. To pass it on, download it."</small>
      <button on.click={download()}>"Download this plan"</button>
      <uploads.FileButton
        accept=".json"
        multiple={false}
        on.files={for file in value { open_file(file) }}
      >
        "Open a plan"
      </uploads.FileButton>
      <button
        on.click={switch_to(Plan(desk.saved_plan.crew, desk.saved_plan.printers), "Cleared.")}
      >
        "Clear all orders and builds"
      </button>
      <button on.click={switch_to(sample.example(desk.today), "This is the example.")}>
        "Go back to the example"
      </button>
    </div>
  </menus.Popover>
}

fn download() {
  Files.download(File([json.encode(desk.saved_plan)], "build-plan.json"))
  menus.close_popover()
}

action open_file(file: File) {
  queue if running

  text = (await Files.read_text(file)) else ""
  match json.try_decode<Plan>(text) {
    some(opened) => switch_to(opened, "Opened.")
    none => toasts.show("That file isn't a plan, or it breaks one of the rules.", kind: :error)
  }
}

fn switch_to(next: Plan, notice: Str) {
  desk.replace_plan(next)
  desk.show_today()
  menus.close_popover()
  toasts.show("{notice} Undo brings back what you had.")
}
