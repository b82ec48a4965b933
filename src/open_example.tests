// A student works on an open example, and the screen is checked after all that she does.
import random
import system { FakeDisk }
import ./bench { Bench }
import ./bench_text
import ./example { Example }
import ./helpers { plain_history, random_setup }
import ./machine { Rule, is_final }
import ./notation
import ./outcome { Outcome }
import ./plain_replay { Scene, Shown }
import ./plain_strip { plain_extent }
import ./student {
  Student, clear_line, end, escape, home, left, page_down, page_up, right, write_file,
}
import ./tape { Move }

with Fs, Disk, FileInfo, FileControl = FakeDisk.new()

type Action =
  | back
  | forward
  | leap_back
  | leap_forward
  | to_start
  | to_end
  | play
  | scroll_left
  | scroll_right
  | write_rule
  | set_limit
  | undo
  | reload

// What the student's open example should be showing.
type Model { student: Student, benches: List<Bench>, step: Int = 0, first_cell: Int? = none }

fn Model.open(bench: Bench, size: (Int, Int)) -> Model {
  var model = Model { student: Student.new(bench_text.format(bench), size), benches: [bench] }
  model.student.press("\t\r")
  model.step = model.scene().last_step
  model
}

fn Model.bench(self) -> Bench { @benches[@benches.size - 1] }

fn Model.scene(self) -> Scene {
  bench = @bench()
  setup = bench.setup(bench.examples[0])
  last_step = Outcome.of(setup, bench.step_limit).steps
  Scene { setup, symbols: bench.symbols(), step: @step, last_step, first_cell: @first_cell }
}

// The tape follows the head again after each of these.
fn Model.go_to(edit self, step: Int, keys: Str) {
  @student.press(keys)
  @step = step.clamp(0, @scene().last_step)
  @first_cell = none
}

fn Model.change_to(edit self, bench: Bench, keys: Str) {
  if bench == @bench() {
    @student.press(keys)
    return
  }

  @benches.push(bench)
  @go_to(@step, keys)
}

// The tape scrolls until one blank shows beyond its end.
fn Model.scroll(edit self, shown: Shown, direction: Int, keys: Str) {
  @student.press(keys)
  scene = @scene()
  (first, last) = plain_extent(plain_history(scene.setup, scene.last_step))
  wanted = shown.first + direction * (shown.count / 2)
  @first_cell = wanted.clamp(first - 1, last + 2 - shown.count)
}

fn Model.play_one_step(edit self) {
  last_step = @scene().last_step
  step = if @step == last_step { 1 } else { @step + 1 }
  @student.press(" ")
  @student.wait(120ms)
  @go_to(step, if step < last_step { " " } else { "" })
}

fn Model.write_active_rule(edit self, edit rng: random.Rng) {
  now = plain_history(@scene().setup, @step)[@step]
  if is_final(now.state) {
    @student.press("e")
    return
  }

  // The symbol 0 and the state `longer_name` are new, so they shift the colors and the columns.
  rule = Rule {
    state: now.state,
    reads: now.marks.get(now.head) else '_',
    writes: Char("_012"[rng.below(4)]),
    move: Move.all[rng.below(3)],
    next: ["a", "a", "b", "longer_name", "halt"][rng.below(5)],
  }

  var bench = @bench()
  bench.machine.set(rule)
  @change_to(bench, "e{clear_line}{notation.rule_text(rule)}\r")
}

fn Model.act(edit self, action: Action, shown: Shown, edit rng: random.Rng) {
  match action {
    :back => @go_to(@step - 1, left)
    :forward => @go_to(@step + 1, right)
    :leap_back => @go_to(@step - 10, page_up)
    :leap_forward => @go_to(@step + 10, page_down)
    :to_start => @go_to(0, home)
    :to_end => @go_to(@scene().last_step, end)
    :play => @play_one_step()
    :scroll_left => @scroll(shown, -1, "<")
    :scroll_right => @scroll(shown, 1, ">")
    :write_rule => @write_active_rule(edit rng)
    :set_limit => {
      limit = 1 + rng.below(150)
      @change_to(Bench { ..@bench(), step_limit: limit }, "l{clear_line}{limit}\r")
    }
    :undo => {
      if @benches.size == 1 {
        @student.press("u")
        return
      }

      _ = @benches.pop()
      @go_to(@step, "uy")  // Unless undo asks, y does nothing.
    }
    :reload => {
      bench = Bench { ..@bench(), machine: random_setup(u64(rng.below(1000))).machine }
      write_file(bench_text.format(bench))
      @change_to(bench, "r")
    }
  }
}

// Its tape is often wider than the screen.
fn random_bench(edit rng: random.Rng) -> Bench {
  input = List.filled_by(1 + rng.below(90), _ => Char("11_2"[rng.below(4)]))
  machine = random_setup(u64(rng.below(1000))).machine
  Bench { machine, examples: [Example { input, expected: :endless }], step_limit: 150 }
}

fn work_at_random(seed: u64) {
  var rng = random.new(seed)
  bench = random_bench(edit rng)
  var model = Model.open(bench, (64 + rng.below(40), 16 + rng.below(14)))
  for _ in 0..30 {
    shown = model.scene().expect_on(model.student.frame())
    model.act(Action.all[rng.below(Action.all.size)], shown, edit rng)
  }

  model.scene().expect_on(model.student.frame())
}

test "an open example shows the plain simulator's run, through steps, scrolls, edits and reloads" {
  work_at_random(u64(each(0..60)))
}

test "a reload that changes the examples closes the open one, and undo doesn't reopen it" {
  var rng = random.new(1)
  bench = random_bench(edit rng)
  var student = Student.new(bench_text.format(bench))
  expect student.press("\t\r").contains("Whole run")
  write_file(bench_text.format(Bench { ..bench, examples: [] }))
  student.press("r")
  expect student.screen().contains("Examples: none yet")
  student.press("uy")
  expect student.screen().contains(" of 1 pass")
}
