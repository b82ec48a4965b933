// What the screen shows, and what each key does.
import extra/term_ui as ui
import ./app { App, Panel, Saving }
import ./coverage_view
import ./examples_view
import ./goals_view
import ./look
import ./prompt { hint, title }
import ./replay_view
import ./report { Report }
import ./room { Room }
import ./table_view
import ./undo_question
import ./warnings_view
import ./workspace { Workspace }

const retry_delay = 5s

const help = """
  Anywhere    l step limit   u undo   r reload the file   q quit
              Each edit is saved, and every example is run again.

  Overview    Tab next panel   arrows move   g goals
   Table      Enter edit   a add   d delete   s start in this state
              ▸ marks the start state, and unused rules are yellow.
   Examples   Enter open   a add   e edit   d delete
   Missing    Enter write the rule
   Unused     Enter edit   d delete
              An undecided example may still need these.

  A run       ← → step   PgUp PgDn leap   Home End   Space play
              < > scroll the tape   e edit the active rule   Esc close
              In the strip, time goes down and the head is red.

  Goals       a add   e edit   d delete   k up   Esc close
              t tapes: ab 8 tries all of 0 to 8 symbols.
              The first goal that fits a tape decides it:
              a^n b^n -> accept   $w -> halt ~w
              a^n is a, n times. $w is any word, and ~w is
              that word backwards.
              Tab, Enter: add and open a counterexample.
  """

// This runs again after every key or timer, so change the state only inside a handler, such as
// `if ui.is_pressed(…)` or `if ui.every(…)`. Only the selection is copied from the widgets each
// time.
pub fn show(edit workspace: Workspace) {
  // Only `retest` runs the examples, and it saves the bench first.
  claim never uses Report.of except [App.retest]
  claim never uses Report.revised except [App.retest]

  // Tapes are only tried while their screen is showing.
  if workspace.app.shows_goals() and workspace.app.is_trying() and ui.every("trial", 1ms) {
    workspace.continue_trial()
  }

  ui.with_size((columns, rows) => {
    with Saving = edit workspace.saver { current_screen(edit workspace.app) }
    if ui.is_pressed(:char('r')) { workspace.reload() }
    if workspace.saver.should_retry() and ui.every("save", retry_delay) { workspace.retry_save() }

    question_rows = if workspace.app.asks_to_undo { undo_question.show(columns) } else { 0 }
    warnings_view.show(edit workspace, columns, rows, question_rows)
  })
}

fn current_screen(edit app: App) {
  // A dialog takes the focus, but the panel behind it stays.
  if Panel.all.first_where(panel => ui.has_focus(panel.name)) is some(panel) {
    app.selected.panel = panel
  }

  if app.asks_to_undo { undo_question.take_answer(edit app) }

  ui.with_size((columns, rows) => {
    room = Room { columns, rows, focused: app.selected.panel }
    var key_rows = room.spare_rows()
    if app.replay is not none {
      replay_view.show(edit app)
    } else if app.shows_goals() {
      goals_view.show(edit app, room)
      key_rows -= goals_view.status_rows(app, room)
    } else {
      overview(edit app, room)
    }

    shared_keys(edit app)

    if not app.asks_to_undo { ui.column(height: :at_most(key_rows), () => ui.key_help()) }
  })

  prompt_dialog(edit app)
  if app.shows_help { help_dialog(edit app) }
}

fn shared_keys(edit app: App) {
  // The other screens' own keys leave no room to list this one.
  is_overview = app.replay is none and app.goals_opened_from is none
  if ui.is_pressed(:char('l'), help: if is_overview { "limit" } else { "" }) {
    app.ask(:step_limit)
  }

  if not app.past.is_empty() and ui.is_pressed(:char('u'), help: "undo") { app.undo_or_ask() }
  if ui.is_pressed(:char('?'), help: "help") { app.shows_help = true }
  if ui.is_pressed(:char('q'), help: "quit") { ui.quit() }
}

fn overview(edit app: App, room: Room) {
  ui.with_size((_, rows) => {
    table_rows = if room.is_short() { rows - 2 } else { rows / 3 }
    table_view.show(edit app, room, max_rows: max(table_rows, 2))
    examples_view.show(edit app, room)
    coverage_view.show(edit app, room, max_rows: rows / 7)
  })

  if ui.is_pressed(:char('g'), help: "goals") {
    app.goals_opened_from = app.selected.panel
    ui.focus("goals")
  }
}

fn prompt_dialog(edit app: App) {
  topic = app.prompt?.topic else return
  ui.dialog("prompt", title(topic), width: :fixed(74), () => {
    edit prompt = app.prompt else return
    is_submitted = ui.text_input("answer", edit prompt.text)
    ui.separator()
    if not prompt.mistake.is_empty() { ui.text(prompt.mistake, style: look.bad) }
    ui.text(hint(topic), style: look.muted)
    if is_submitted { app.submit() }
    if ui.is_pressed(:escape, help: "cancel") { app.prompt = none }
  })
}

fn help_dialog(edit app: App) {
  ui.dialog("help", "Keys (Esc closes this)", width: :fixed(74), () => {
    for line in help.lines() { ui.label(line) }
    if ui.is_pressed(:escape) or ui.is_pressed(:char('?')) or ui.is_pressed(:char('q')) {
      app.shows_help = false
    }
  })
}
