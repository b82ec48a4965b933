// The screen for one example: its tape, the active rule, and the earlier tapes stacked above.
import extra/term_ui as ui
import extra/tui { Frame, Style }
import ./app { App }
import ./look
import ./machine { is_final }
import ./notation
import ./replay { Replay }
import ./report { Report }
import ./run { Run }
import ./tape { Symbol }

const play_interval = 120ms

pub fn show(edit app: App) {
  edit replay = app.replay else return
  summary(app.report.value, replay.example)
  ui.row(() => {
    tapes(edit replay, app.report.value)
    ui.panel("Whole run", width: :percent(30), () => {
      ui.canvas(
        (edit frame) => replay.strip.draw(edit frame, replay.run.steps(), app.report.symbols)
      )
    })
  })

  stepping_keys(edit replay)

  slot = replay.slot()
  if not is_final(slot.state) and ui.is_pressed(:char('e'), help: "rule") { app.ask(:rule(slot)) }

  if ui.is_pressed(:escape, help: "close") {
    app.replay = none
    if app.goals_opened_from is none { ui.focus("examples") }
  }
}

fn stepping_keys(edit replay: Replay) {
  leap = max(replay.last_step / 20, 10)
  if ui.is_pressed(:left, help: "back") or ui.is_pressed(:up) { replay.step_by(-1) }
  if ui.is_pressed(:right, help: "step") or ui.is_pressed(:down) { replay.step_by(1) }
  if ui.is_pressed(:page_up) { replay.step_by(-leap) }
  if ui.is_pressed(:page_down) { replay.step_by(leap) }
  if ui.is_pressed(:home) { replay.go_to(0) }
  if ui.is_pressed(:end) { replay.go_to(replay.last_step) }
  if ui.is_pressed(:char(' '), help: if replay.is_playing { "pause" } else { "play" }) {
    replay.play_or_pause()
  }

  if replay.is_playing and ui.every("play", play_interval) { replay.play_one_step() }
}

fn summary(report: Report, index: Size) {
  example = report.bench.examples[index]
  verdict = report.verdict(index)
  title = "{look.verdict_text(verdict)}: {notation.example_text(example)}"
  ui.panel(title, padding: (1, 0), border_style: look.verdict_style(verdict), () => {
    ui.text(look.explanation(example, report.outcomes[index]))
  })
}

// The part of the tape that's shown, which is `cells` cells from `first`, starting at column
// `left`.
data Window { first: Int, cells: Int, left: Int, cell_width: Int }

fn Window.column(self, position: Int) -> Int { @left + (position - @first) * @cell_width }

fn Window.shows(self, position: Int) -> Bool { @first <= position < @first + @cells }

fn Window.of(replay: Replay, report: Report, columns: Size) -> Window {
  left = min(step_width(replay) + look.state_width(report) + 3, columns / 2)
  extent = replay.extent
  size = extent.size() + 2  // with a blank on each side
  cell_width = if 2 * size <= columns - left { 2 } else { 1 }
  cells = ((columns - left) / cell_width).clamp(1, size)

  // The window follows the head in jumps, so that the stack doesn't shake with each step.
  jump = max(cells / 3, 1)
  wanted = replay.scrolled_to else (replay.run.tape.head.floor_div(jump) * jump - cells / 3)
  Window { first: wanted.clamp(extent.first - 1, extent.last + 2 - cells), cells, left, cell_width }
}

fn step_width(replay: Replay) -> Size { replay.last_step.with_commas().size }

fn tapes(edit replay: Replay, report: Report) {
  title = "Step {replay.run.steps().with_commas()} of {replay.last_step.with_commas()}"
  ui.panel("{title}, head at cell {replay.run.tape.head}", width: :fill, padding: (1, 0), () => {
    ui.with_size((columns, _) => {
      window = Window.of(replay, report, columns)
      ui.canvas((edit frame) => draw_stack(edit frame, replay, window, report.symbols))
      if ui.is_pressed(:char('<')) { replay.scrolled_to = window.first - window.cells / 2 }
      if ui.is_pressed(:char('>')) { replay.scrolled_to = window.first + window.cells / 2 }
    })

    active_rule(replay.run)
  })
}

// The current tape is at the bottom, and each one above it is made by rewinding a step.
fn draw_stack(edit frame: Frame, replay: Replay, window: Window, symbols: [Symbol]) {
  bottom = frame.rows - 1
  if window.first > replay.extent.first { frame.put(window.left, bottom, "< more", look.muted) }
  if window.first + window.cells <= replay.extent.last {
    frame.put(frame.columns - "more >".size, bottom, "more >", look.muted)
  }

  head = replay.run.tape.head
  if window.shows(head) { frame.put(window.column(head), bottom, "▲", look.strong) }

  var run = copy replay.run
  for row in reverse 0..bottom {
    is_current = row == bottom - 1
    label = "{run.steps().with_commas().pad_start(step_width(replay))} {run.state()}"
    frame.put(
      0,
      row,
      tui.truncate(label, max(window.left - 1, 0)),
      if is_current { look.strong } else { look.muted },
    )
    for position in window.first..window.first + window.cells {
      symbol = run.tape.at(position)
      style = Style {
        color: look.symbol_color(symbol, symbols),
        bold: is_current,
        reverse: position == run.tape.head,
      }

      frame.put(window.column(position), row, "{symbol}", style)
    }

    if not run.step_back() { break }
  }
}

fn active_rule(run: Run) {
  if run.active_rule() is some(index) {
    ui.label(
      "Active rule: {notation.rule_text(run.setup.machine.rules[index])}",
      style: look.strong,
    )
  } else if is_final(run.state()) {
    ui.label("Stopped in {run.state()}", style: look.strong)
  } else {
    ui.label("Missing rule: {run.state()} {run.tape.under_head} -> ?", style: look.bad)
  }
}
