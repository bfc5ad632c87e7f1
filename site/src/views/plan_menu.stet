// Passing the plan on as a file, and starting afresh.
import browser
import icons { Icon }
import json
import uploads
import widgets/dialog
import widgets/menus
import widgets/toasts
import ../desk
import ../rules/plan { Plan }
import ../rules/plan_file
import ../rules/sample

pub view PlanMenu() {
  <menus.Popover
    class="icon ghost"
    aria-label="Plan file"
    data-tip="Save, open or clear the plan"
    popup_label="This plan"
  >
    view label() { <Icon name={icons.folder_open}/> }
    <div class="stack" style.--gap="0.4rem">
      <small class="muted">"The plan is kept in this browser. To pass it on, download it."</small>
      <button on.click={download(json.encode(desk.saved_plan), "build-plan.json")}>
        "Download this plan"
      </button>
      <UnreadableSaves key={desk.is_save_unreadable}/>
      <uploads.FileButton
        accept=".json"
        multiple={false}
        on.files={for file in value { open_file(file) }}
      >
        "Open a plan"
      </uploads.FileButton>
      <button on.click={offer(:cleared, "Cleared.")}>"Clear all orders and builds"</button>
      <button on.click={offer(:whole_plan(sample.example(desk.today)), "This is the example.")}>
        "Go back to the example"
      </button>
    </div>
  </menus.Popover>
}

// This looks at what the browser holds each time that the menu opens.
view UnreadableSaves() {
  var saves = desk.unreadable_saves()

  for at, save in @saves key at {
    <button on.click={download(save, "unreadable-plan.json")}>
      if @saves.size == 1 {
        "Download the unreadable save"
      } else {
        "Download unreadable save {at + 1} of {@saves.size}"
      }
    </button>
  }
}

fn download(text: Str, name: Str) {
  Files.download(File([text], name))
  menus.close_popover()
}

action open_file(file: File) {
  queue if running

  text = (await Files.read_text(file)) else ""
  match plan_file.parse(text) {
    some(opened) => offer(:whole_plan(opened), "Opened.")
    none => toasts.show("That file isn't a plan, or it breaks one of the rules.", kind: :error)
  }
}

// A plan that's `cleared` has no orders or builds, and keeps the people and printers.
type Replacement = cleared | whole_plan(Plan)

action offer(replacement: Replacement, notice: Text) {
  skip if running

  menus.close_popover()
  asked_about = copy desk.saved_plan
  is_agreed = await dialog.confirm(
    "Replace this plan?",
    detail: "Undo only brings it back until this page is reloaded or closed, or another tab makes a change. To keep it, download it first.",
    accept: "Replace it",
    is_destructive: true,
  )

  if not is_agreed { return }

  // A yes doesn't cover the loss of anything that another tab has done meanwhile.
  plan = desk.saved_plan
  match replacement {
    :cleared if plan.orders == asked_about.orders =>
      switch_to(Plan(plan.crew, plan.printers), notice)
    :whole_plan(next) if plan == asked_about => switch_to(next, notice)
    else => desk.show_refusal(:plan_changed)
  }
}

fn switch_to(next: Plan, notice: Str) {
  desk.replace_plan(next)
  desk.show_today()
  toasts.show("{notice} Undo brings back what you had.")
}
