// The state of the interface, and what the student can do to it. It knows nothing about the screen.
import ./bench { Bench }
import ./example { Example }
import ./goal { Goal }
import ./machine { Rule, Slot }
import ./notation
import ./prompt { Prompt, Topic }
import ./replay { Replay }
import ./report { Report }
import ./trial { Plan, Trial, is_trial_of }
import ./version { Version }

// Is given each changed bench, before its examples are run.
pub port Saving {
  save(version: Version) keeps within forever
}

pub type App {
  // The whole App is copied for each key, and a report can be large.
  pub readonly report: Frozen<Report>,
  pub readonly version: Frozen<Version>,
  pub readonly trial: Trial?,
  pub readonly past: List<Change> = [],
  pub selected: Selection = Selection {},
  pub prompt: Prompt? = none,
  pub replay: Replay? = none,
  // While the goals' screen is open, this is the overview's panel to go back to.
  pub goals_opened_from: Panel? = none,
  pub shows_help: Bool = false,
  pub asks_to_undo: Bool = false,
}
  // **Never stale.** The trial is of the machine, the limit, the goals and the tapes as they are
  // now.
  claim is_trial_of(@trial, @report.bench)

  // The bench that's saved is the one on the screen.
  claim @version.bench == @report.bench

pub type Cause = student | reload

pub data Change { before: Frozen<Version>, cause: Cause }

// Each is named after its control.
pub type Panel = table | examples | missing | unused | goals | counterexamples

// The panel that last had the focus, and the cursor's place in the table and in each list.
pub data Selection {
  panel: Panel = :table,
  row: Size = 0,
  column: Size = 0,
  example: Size = 0,
  missing: Size = 0,
  unused: Size = 0,
  goal: Size = 0,
  counterexample: Size = 0,
}

pub fn App.new(take bench: Bench) -> App {
  App {
    version: Frozen.of(Version.new(bench)),
    trial: Trial.of(bench),
    report: Frozen.of(Report.of(bench)),
  }
}

// The cursor stops at the edges of the table.
pub fn App.move_cursor(edit self, rows: Int, columns: Int) {
  @selected.row = (@selected.row + rows).clamp(0, @report.states.size - 1)
  @selected.column = (@selected.column + columns).clamp(0, @report.symbols.size - 1)
}

pub fn App.cursor(self) -> Slot {
  Slot { state: @report.states[@selected.row], symbol: @report.symbols[@selected.column] }
}

// If the table no longer has the slot's row or column, the cursor stays as near as it can.
fn App.put_cursor(edit self, slot: Slot) {
  @selected.row = @report.states.find(slot.state) else min(@selected.row, @report.states.size - 1)
  @selected.column =
    @report.symbols.find(slot.symbol) else min(@selected.column, @report.symbols.size - 1)
}

// Whether an example that was open has followed an edit. It stays at its step as far as the new run
// allows, unless the edit changed the examples themselves.
spec fn App.replay_follows(self, before: App) -> Bool {
  if @report.bench.examples != before.report.bench.examples { return @replay is none }
  earlier = before.replay else return @replay is none
  @replay is some(replay)
    and replay.is_from(@report.value)
    and replay.example == earlier.example
    and replay.run.steps() == min(earlier.run.steps(), replay.last_step)
}

// Every edit goes through here, so that it's saved and tested at once, and can be undone.
pub fn App.change(edit self, cause: Cause = :student, edit_version: fn(edit Version)) {
  claim if @version == old @version {
    identical(self, old self)
  } else {
    @replay_follows(old self) and @past == old @past + [Change { before: old @version, cause }]
  }

  var version = @version.value
  edit_version(edit version)
  if version == @version.value { return }
  @past.push(Change { before: @version, cause })
  @retest(version)
}

// Undoing a reload overwrites what an editor wrote, and there's no way back.
pub fn App.undo_or_ask(edit self) {
  if @past.last()?.cause == :reload { @asks_to_undo = true } else { @undo() }
}

pub fn App.undo(edit self) {
  claim if (old @past).last() is some(change) {
    @report.bench == change.before.bench
      and @past + [change] == old @past
      and @replay_follows(old self)
  } else {
    identical(self, old self)
  }

  change = @past.pop() else return

  // A line that the change added may have been given a comment since.
  @retest(change.before.keeping_places_of(@version.value))
}

fn App.retest(edit self, take version: Version) {
  claim @version.value == version and @past == old @past and @replay_follows(old self)
  claim if is_trial_of(old @trial, version.bench) { identical(@trial, old @trial) }

  // Running the examples can take longer than the program has left after a signal.
  claim before Report.revised(_, revised) {
    Saving.save(version) called and revised == version.bench
  }

  // Nor may a signal cancel the save.
  _ = as_cleanup(() => Saving.save(version))
  bench = version.bench
  slot = @cursor()
  if bench.examples != @report.bench.examples { @replay = none }
  if Plan.of(bench) != Plan.of(@report.bench) {
    @trial = Trial.of(bench)
    @selected.counterexample = 0
  }

  @report = Frozen.of(@report.revised(bench))
  @version = Frozen.of(version)
  @put_cursor(slot)
  if edit @replay is some(replay) {
    step = replay.run.steps()
    replay = Replay.new(@report.value, replay.example)
    replay.go_to(step)
  }
}

pub fn App.shows_goals(self) -> Bool { @replay is none and @goals_opened_from is not none }

pub fn App.is_trying(self) -> Bool { @trial is some(trial) and not trial.is_done() }

// The selection stays on its tape, even if a failure is listed above it.
pub fn App.try_next_tape(edit self) {
  edit trial = @trial else return
  number = trial.listed.get(@selected.counterexample)?.number
  trial.try_next()
  if trial.listed.find_where(finding => finding.number == number) is some(row) {
    @selected.counterexample = row
  }
}

pub fn App.open_counterexample(edit self, example: Example) {
  index = @report.bench.examples.find(example) else @report.bench.examples.size
  if index == @report.bench.examples.size { @change(version => version.put_example(none, example)) }
  @selected.example = index
  @open_example(index)
}

pub fn App.open_example(edit self, index: Size) {
  claim @replay is some(replay) and replay.example == index and replay.is_from(@report.value)

  @replay = Replay.new(@report.value, index)
}

spec fn App.has_rule(self, rule: Rule) -> Bool { @report.bench.machine.rules.has(rule) }

pub fn App.remove_rule(edit self, slot: Slot) {
  claim every rule: Rule {
    @has_rule(rule) == ((old self).has_rule(rule) and Slot.of(rule) != slot)
  }

  @change(version => version.remove_rule(slot))
}

pub fn App.remove_example(edit self, index: Size) {
  @change(version => version.remove_example(index))
}

pub fn App.remove_goal(edit self, index: Size) { @change(version => version.remove_goal(index)) }

pub fn App.move_goal_up(edit self, index: Size) {
  if index == 0 { return }
  @change(version => version.swap_goals(index - 1, index))
  @selected.goal = index - 1
}

pub fn App.start_at_cursor(edit self) {
  state = @cursor().state
  @change(version => version.set_start(state))
}

pub fn App.ask(edit self, take topic: Topic) {
  if edit @replay is some(replay) { replay.is_playing = false }
  @prompt = Prompt.new(topic, @report.bench)
}

// A line that has a mistake stays open, to be corrected.
pub fn App.submit(edit self) {
  answer = @prompt.take() else return
  @apply(answer) catch mistake { @prompt = Prompt { ..answer, mistake: mistake.message } }
}

fn App.apply(edit self, answer: Prompt) {
  match answer.topic {
    :rule(slot) => @put_rule(slot, notation.parse_rule(answer.text))
    :example(index) => @put_example(index, notation.parse_example(answer.text))
    :goal(index) => @put_goal(index, notation.parse_goal(answer.text))
    :tapes => {
      tapes = notation.parse_tape_set(answer.text)
      @change(version => version.set_tapes(tapes))
    }
    :step_limit => {
      limit = notation.parse_step_limit(answer.text)
      @change(version => version.set_step_limit(limit))
    }
  }
}

// The rule takes the place of the one that was being edited, and never of another.
fn App.put_rule(edit self, edited: Slot?, rule: Rule) {
  claim fails == any other in old @report.bench.machine.rules {
    Slot.of(other) == Slot.of(rule) and Slot.of(other) != edited
  }

  claim if fails { identical(self, old self) }
  claim if succeeds {
    every other: Rule {
      @has_rule(other)
        == (other == rule or ((old self).has_rule(other) and Slot.of(other) != edited))
    }
  }

  slot = Slot.of(rule)
  if edited != slot { notation.check_empty(@report.bench.machine, slot) }
  @change(version => version.put_rule(edited, rule))
  @put_cursor(slot)
}

fn App.put_example(edit self, edited: Size?, example: Example) {
  @selected.example = edited else @report.bench.examples.size
  @change(version => version.put_example(edited, example))
}

fn App.put_goal(edit self, edited: Size?, goal: Goal) {
  @selected.goal = edited else @report.bench.goals.size
  @change(version => version.put_goal(edited, goal))
}
