// An example that's been opened, to step through its run.
import ./machine { Slot }
import ./report { Report }
import ./run { Run }
import ./strip { Strip }
import ./tape { Span }

pub type Replay {
  pub readonly example: Size,
  pub readonly run: Run,
  pub readonly last_step: Size,
  // Every cell that the run visits or has a symbol in.
  pub readonly extent: Span,
  pub readonly strip: Frozen<Strip>,
  // The leftmost cell to show, if the student has scrolled away from the head.
  pub scrolled_to: Int? = none,
  pub is_playing: Bool = false,
}
  // The run can be wound to any step up to the last, and is never past it.
  claim @run.steps() <= @last_step
  claim every step in 0..@last_step { @run.setup.rule_after(step) is not none }

  // The head can always be brought into view.
  claim every step in 0..=@last_step {
    @extent.first <= @run.setup.head_after(step) <= @extent.last
  }

// Whether this is the run that the report judged, and not one of an earlier table.
pub spec fn Replay.is_from(self, report: Report) -> Bool {
  @example < report.outcomes.size
    and @run.setup == report.bench.setup(report.bench.examples[@example])
    and @last_step == report.outcomes[@example].steps
}

// It opens at the last step, which is where a failure shows.
pub fn Replay.new(report: Report, example: Size) -> Replay {
  claim result.example == example and result.is_from(report)
  claim result.run.steps() == result.last_step

  last_step = report.outcomes[example].steps
  var run = Run.new(report.bench.setup(report.bench.examples[example]))
  var extent = run.tape.extent()
  while run.steps() < last_step and run.step_forward() {
    invariant every step in 0..=run.steps() {
      extent.first <= run.setup.head_after(step) <= extent.last
    }

    extent = extent.including(run.tape.head)
  }

  strip = Frozen.of(Strip.of(run, extent))
  Replay { example, run, last_step, extent, strip }
}

// A step beyond either end of the run means that end.
pub fn Replay.go_to(edit self, step: Int) {
  claim @run.steps() == min(max(step, 0), @last_step)
  claim @example == old @example and @run.setup == old @run.setup and @last_step == old @last_step

  @run.seek(step.clamp(0, @last_step))
  @scrolled_to = none
  @is_playing = false
}

pub fn Replay.step_by(edit self, steps: Int) { @go_to(@run.steps() + steps) }

// Playing from the end starts again.
pub fn Replay.play_or_pause(edit self) {
  if @run.steps() == @last_step { @go_to(0) }
  @is_playing = not @is_playing
}

pub fn Replay.play_one_step(edit self) {
  @step_by(1)
  @is_playing = @run.steps() < @last_step
}

// Where the table has the active rule, or lacks it.
pub fn Replay.slot(self) -> Slot {
  claim result.state == @run.setup.state_after(@run.steps())
  claim result.symbol == @run.setup.symbol_read_after(@run.steps())

  Slot { state: @run.state(), symbol: @run.tape.under_head }
}
