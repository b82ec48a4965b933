# Notes

## Open questions
- **Is a missing rule a rejection?** Some textbooks say so. Here the machine is *stuck*, which fails every example, so that a forgotten rule can't pass as a deliberate `reject`.
- **What is the step limit?** The spec gives no number. It's 10,000 for a new bench, and the student can set it from 1 to 1,000,000. It has a ceiling because every example is run again after each edit, while the screen waits.
- **What is an expected result?** Here it's the final state (`accept`, `reject` or `halt`), with the final tape if that matters, or else `endless`.

## Rules that must always hold
1. My machine does exactly what my table says, one rule for each step.
2. A machine that would stop is never called endless. It's called endless only when a configuration repeats exactly, or it provably marches off over blank tape.
3. Any other run that is still going at the step limit is undecided. It neither passes nor fails.
4. Rewinding restores the tape, the head and the state exactly.
5. An example passes only when its run ends the way that I said it would.
6. The lists of missing and unused rules leave none out, and name none wrongly.
7. My work is never lost silently, and a file that the bench can't read is never overwritten.
