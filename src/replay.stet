// An example that's been opened, to step through its run.
import ./report { Report, Slot }
import ./run { Run }
import ./strip { Strip }
import ./tape { Span }

pub type Replay {
  pub readonly example: Size,
  pub readonly run: Run,
  pub readonly last_step: Size,
  // Every cell that the run visits or has a symbol in.
  pub readonly extent: Span,
  pub readonly strip: Frozen<Strip>,
  // The leftmost cell to show, if the student has scrolled away from the head.
  pub scrolled_to: Int? = none,
  pub is_playing: Bool = false,
}

// It opens at the last step, which is where a failure shows.
pub fn Replay.new(report: Report, example: Size) -> Replay {
  last_step = report.outcomes[example].steps
  var run = Run.new(report.bench.setup(report.bench.examples[example]))
  var extent = run.tape.extent()
  while run.steps() < last_step and run.step_forward() { extent = extent.including(run.tape.head) }

  strip = Frozen.of(Strip.of(run, extent))
  Replay { example, run, last_step, extent, strip }
}

// A step beyond either end of the run means that end.
pub fn Replay.go_to(edit self, step: Int) {
  @run.seek(step.clamp(0, @last_step))
  @scrolled_to = none
  @is_playing = false
}

pub fn Replay.step_by(edit self, steps: Int) { @go_to(@run.steps() + steps) }

// Playing from the end starts again.
pub fn Replay.play_or_pause(edit self) {
  if @run.steps() == @last_step { @go_to(0) }
  @is_playing = not @is_playing
}

pub fn Replay.play_one_step(edit self) {
  @step_by(1)
  @is_playing = @run.steps() < @last_step
}

// Where the table has the active rule, or lacks it.
pub fn Replay.slot(self) -> Slot { Slot { state: @run.state(), symbol: @run.tape.under_head } }
