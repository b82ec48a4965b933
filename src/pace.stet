// Paces the trial. Tapes are tried in turns, between which the keys are read.
import ./app { App }

const turn_time = 30ms

// A key isn't drawn until any turn that's due has ended, and Esc takes 50 ms more to tell from Alt.
// Without a rest, a key could wait for three slow tapes.
const long_turn = 80ms
const rest_time = 80ms

pub type Pace { rests_until: MonotonicTime? }

pub fn Pace.new() -> Pace { Pace { rests_until: none } }

pub fn Pace.take_turn(edit self, edit app: App) {
  start = Clock.monotonic()
  if @rests_until is some(time) and start < time { return }
  app.try_next_tape()
  while app.is_trying() and Clock.monotonic() - start < turn_time { app.try_next_tape() }

  end = Clock.monotonic()
  if end - start >= long_turn { @rests_until = end + rest_time }
}
