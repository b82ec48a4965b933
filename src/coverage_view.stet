// The lists of missing and unused rules.
import extra/term_ui as ui
import ./app { App }
import ./listing { Cell, Listing }
import ./look
import ./machine { Slot }
import ./notation
import ./report { Report }
import ./room { Room }

pub fn show(edit app: App, room: Room, max_rows: Size) {
  rows = min(max(app.report.missing.size, app.report.unused.size), max_rows)
  height: ui.Length = if room.is_short() { :fill } else { :fixed(max(rows, 1)) }
  ui.row(height: room.share([:missing, :unused], :auto), () => {
    missing_rules(edit app, room, height)
    unused_rules(edit app, room, height)
  })
}

fn missing_rules(edit app: App, room: Room, height: ui.Length) {
  count = app.report.missing.size
  ui.panel("Missing rules: {count}", width: room.share([:missing], :fill), padding: (1, 0), () => {
    app.selected.missing = ui.list("missing", count, app.selected.missing, height: height, row => {
      missing_rule(app.report.value, app.report.missing[row])
    })

    slot = app.report.missing.get(app.selected.missing) else return
    if ui.is_pressed(:enter, help: "write it") { app.ask(:rule(slot)) }
  })
}

fn missing_rule(report: Report, slot: Slot) {
  place = notation.slot_text(slot)
  stuck = report.needed_by(slot)
  if stuck == 0 { return ui.label(place) }
  examples = stuck.with_noun("example", "examples")
  ui.label("{place}  needed by {examples}", style: look.bad)
}

fn unused_title(report: Report) -> Str {
  // The student may tidy her table from a list with this title.
  claim if result == "Unused rules" { report.never_needs_unused() }

  is_undecided = report.outcomes.any(outcome => outcome.ending is :undecided)
  if is_undecided and not report.unused.is_empty() {
    "Unused within the limit"
  } else {
    "Unused rules"
  }
}

fn unused_rules(edit app: App, room: Room, height: ui.Length) {
  count = app.report.unused.size
  title = "{unused_title(app.report.value)}: {count}"

  // Half of the window can be a little too narrow for the longer title and its number.
  is_tight = not room.is_narrow() and room.columns / 2 < title.size + 4
  width: ui.Length = if is_tight { :fixed(title.size + 4) } else { :fill }
  ui.panel(title, width: room.share([:unused], width), padding: (1, 0), () => {
    list = Listing { name: "unused", count, height }
    is_seen = list.show(room, edit app.selected.unused, (row, _) => {
      rule = app.report.bench.machine.rules[app.report.unused[row]]
      Cell { text: notation.rule_text(rule), style: look.doubtful }
    })

    index = app.report.unused.get(app.selected.unused) else return
    slot = Slot.of(app.report.bench.machine.rules[index])
    if ui.is_pressed(:enter, help: "edit") { app.ask(:rule(slot)) }
    if ui.is_pressed(:char('d'), help: "delete") and is_seen { app.remove_rule(slot) }
  })
}
