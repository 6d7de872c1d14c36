// The dialogs for setting up the shaft.
import extra/term_ui as ui
import extra/tui { Style }
import ./app { App }
import ./looks
import ./shaft { Shaft }
import ./timing { Pair }
import ./timing_text

pub fn settings(edit app: App) {
  :settings(form) = edit app.mode else return
  var is_entered = false, is_canceled = false
  ui.dialog("settings", if form.is_new { "New cam" } else { "This cam" }, width: :fixed(66), () => {
    field("Name", edit form.name, edit is_entered)
    field("Radius at which the lift is zero, in mm", edit form.base, edit is_entered)
    field("Roller's diameter, in mm", edit form.roller, edit is_entered)
    field("Shaft's angle at the cam's 0° mark", edit form.phase, edit is_entered)
    field("Lift above which the lever is up, in mm", edit form.clearance, edit is_entered)
    field("Pivot's distance from the shaft, in mm", edit form.pivot, edit is_entered)
    field("Arm, from pivot to roller, in mm", edit form.arm, edit is_entered)
    field("Pivot's side, left or right", edit form.side, edit is_entered)
    ui.label("With no pivot and no arm, the lever slides.", style: looks.faint)
    ui.label("Tab next  Enter done  Esc cancel", style: looks.faint)
    is_canceled = ui.is_pressed(:escape)
  })

  if is_entered { app.submit_settings() }
  if is_canceled { app.mode = :drawing }
}

fn field(title: Str, edit text: Text, edit is_entered: Bool) {
  ui.row(() => {
    ui.label(title, width: :fixed(41))
    if ui.text_input(title, edit text) { is_entered = true }
  })
}

pub fn removal(edit app: App) {
  ui.dialog("removal", "Remove this cam?", () => {
    ui.text("{app.lever().name} will be taken off the shaft, with all of its measurements.")
    if ui.is_pressed(:char('y'), help: "remove") { app.remove_cam() }
    if ui.is_pressed(:escape, help: "keep") { app.mode = :drawing }
    ui.key_help()
  })
}

pub fn save_warning(save_failure: Text?) {
  if save_failure is some(reason) { ui.label("Not saved: {reason}", style: looks.highlight) }
}

const rules_width = 76

// This is inside the dialog's border and padding.
const text_width = rules_width - 4

// A row of the list also has a mark for a conflict, and may have a scrollbar.
const rule_width = text_width - 3

// The list and the details share this many rows. With more, the dialog would cover "Not saved" on a
// screen of 24.
const shared_rows = 14

pub fn rules(edit app: App, pairs: [Pair], save_failure: Text?) {
  :rules(was_selected) = app.mode else return
  ui.dialog("rules", "Timing rules", width: :fixed(rules_width), gap: 1, () => {
    details = pair_details(pairs[was_selected], app.shaft)
    spare_rows = shared_rows - tui.wrap([tui.Run { text: details }], text_width).size

    // The list keeps one row however long the details are. The dialog may then cover the main
    // screen's "Not saved", so it repeats that.
    if spare_rows < 1 { save_warning(save_failure) }

    selected = ui.list(
      "pairs",
      pairs.size,
      was_selected,
      height: :fixed(min(pairs.size, spare_rows.clamp(1, 10))),
      index => {
        (mark, style) = if pairs[index].has_conflict() {
          ("×", looks.trouble)
        } else {
          (" ", Style {})
        }

        ui.label("{mark} {timing_text.rule(pairs[index], app.shaft, rule_width)}", style: style)
      },
    )

    app.mode = :rules(selected)
    ui.text(details)
    if ui.is_pressed(:char(' '), help: "change the rule") { app.switch_rule(pairs[selected]) }
    if ui.is_pressed(:escape, help: "close") { app.mode = :drawing }
    ui.key_help()
  })
}

// Returns what's shown below the list. If the pair's row has shortened its names, they're whole
// here.
fn pair_details(pair: Pair, shaft: Shaft) -> Text {
  if timing_text.rule_fits(pair, shaft, rule_width) {
    timing_text.conflict(pair, shaft) else verdict(pair, shaft)
  } else {
    "{timing_text.rule(pair, shaft)}.\n{verdict(pair, shaft)}"
  }
}

fn verdict(pair: Pair, shaft: Shaft) -> Text {
  if timing_text.places(pair) is some(places) {
    "These two conflict at {places}"
  } else if pair.is_in_doubt(shaft) {
    "These two can't be checked while a base radius is in doubt."
  } else {
    "These two keep their rule at every degree."
  }
}
