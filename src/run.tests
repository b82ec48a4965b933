import ./helpers { plain_history, random_setup }

test "wherever a run is wound, it shows what a plain simulator does" (seed: u64, stops: List<u8>) {
  setup = random_setup(seed)
  history = plain_history(setup, 63)
  var run = Run.new(setup)
  for stop in stops {
    run.seek(stop % 64)
    expect run.steps() == min(Int(stop % 64), history.size - 1)

    snapshot = history[run.steps()]
    expect run.state() == snapshot.state and run.tape.head == snapshot.head
    for position in -70..70 {
      expect run.tape.at(position) == (snapshot.marks.get(position) else '_')
    }
  }
}

test "a run that's rewound to its start is like a new one, and goes no further" (seed: u64) {
  var run = Run.new(random_setup(seed))
  run.seek(500)
  run.seek(0)
  expect not run.step_back()
  expect run == Run.new(random_setup(seed))
}
