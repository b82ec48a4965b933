// The screen for the goals.
import extra/term_ui as ui
import ./app { App }
import ./bench { Bench }
import ./notation
import ./room { Room }

const goal_columns = [ui.TableColumn { title: "Goal", width: :fill }]

pub fn show(edit app: App, room: Room) {
  goals(edit app, room)
  if ui.is_pressed(:char('t'), help: "tapes") { app.ask(:tapes) }
  if ui.is_pressed(:escape, help: "close") and app.goals_opened_from.take() is some(panel) {
    ui.focus(panel.name)
  }
}

fn goals(edit app: App, room: Room) {
  count = app.report.bench.goals.size

  // The borders and the headings take three rows.
  height = room.share([:goals], :fixed(min(max(count, 1), room.rows / 3) + 3))
  ui.panel(goals_title(app.report.bench), height: height, padding: (1, 0), () => {
    var is_seen = false
    ui.with_size((_, rows) => {
      var legible = List<Size>()
      app.selected.goal = ui.table_list(
        "goals",
        goal_columns,
        count,
        app.selected.goal,
        (row, _) => {
          if room.item_label(notation.goal_text(app.report.bench.goals[row])) { legible.push(row) }
        },
      )

      is_seen = rows > 1 and legible.has(app.selected.goal)
    })

    index = app.selected.goal
    if ui.is_pressed(:char('a'), help: "add") { app.ask(:goal(none)) }
    if count == 0 { return }
    if ui.is_pressed(:char('e'), help: "edit") { app.ask(:goal(index)) }
    if ui.is_pressed(:char('d'), help: "delete") and is_seen { app.remove_goal(index) }
    if ui.is_pressed(:char('k'), help: "move up") { app.move_goal_up(index) }
  })
}

fn goals_title(bench: Bench) -> Text {
  tapes = bench.tapes else return "Goals"
  "Goals (tapes {notation.tape_set_text(tapes)})"
}
