# Notes

## Rules that must always hold
1. My machine does exactly what my table says, one rule for each step.
2. A machine that would stop is never called endless. It's called endless only when a configuration repeats exactly, or it provably marches off over blank tape.
3. Any other run that is still going at the step limit is undecided. It neither passes nor fails.
4. Rewinding restores the tape, the head and the state exactly.
5. An example passes only when its run ends the way that I said it would.
6. The lists of missing and unused rules leave none out, and name none wrongly or twice. One titled "Unused rules" never has a rule that an example would apply, however long it ran.
7. Nothing that I wrote, in the bench or in my editor, is lost silently. A saved file opens as the bench that I had, with the same start state, and a file that the bench can't read is never overwritten.
8. In a window of at least 60 by 10, the panel with the focus shows its selected row, and no warning is dropped to make room.
9. `d` never deletes a rule, an example or a goal that I can't see.
10. "Tried" means that every tape was counted exactly once, and the first failure listed is the first there is.
11. A tape gets the same verdict in the trial as it would as an example.
12. I never see a count or a counterexample left over from an earlier machine, limit, goal or set of tapes.
13. A comment never changes what my machine does, or any verdict, count or list, and editing its line never parts the two.

## Other rules that a user would notice

### Runs and the table
- A machine that stops, or is shown to be endless, on the last step that the limit allows isn't undecided.
- Cycles are looked for after 1, 3, 7, 15… steps and at the limit. An endless run is shown up to the look that found it, and its explanation names the last lap.
- The table has a row for each state that's named, and a column for the blank and each symbol in a rule or an input. An empty place is a missing rule even if it can't be reached.
- A rule that an undecided example would only apply after the step limit is listed as unused, and is yellow in the table. An empty list is always titled "Unused rules", and the help explains the other title.
- A symbol has to be visible and one column wide. A state's name is one word, with no invisible character such as a zero-width space or a joiner.

### An open example
- An example opens at its last step.
- A tape that's been scrolled follows the head again after a step or an edit. While the head is out of view, it isn't marked.
- The strip leaves out steps and cells when a run has more than it has room for. If the head's cell is left out, the head takes the place of the nearest one on its left. The stacked tapes leave out no steps.

### Goals and the trial
- A pattern may have `~w` before `$w`, or without it. A result's tape is always in parts, so it's `halt 1 0` and not `halt 10`.
- `t` can change the tapes, but only undo or an editor takes the line away.
- `k` keeps the selection on the goal that it moved. Moving a goal above one that's just the same counts as an edit, since their comments may differ.
- A trial that's left, for the overview or for a run, goes on from where it was. It keeps going behind a prompt or the help. Until it's done, each goal shows the tapes that it has decided so far.
- A key waits for the trial for at most a quarter of a second beyond one tape's run. That doesn't count the key's own work, such as opening a run.
- A reload that only reorders the rules counts as a change of machine, and starts the trial afresh. A fresh trial selects the first counterexample that it shows.
- A counterexample is the same as an example if they're written alike. So `1 -> halt 10` is added beside `1 -> halt 10_` or `1 -> halt`.

### Small windows
- A window is short if it has fewer than 15 rows above the warnings. Tab still reaches every panel, and the goals' screen still shows its counts. If the selected row needs their room, the list of keys gives way first, and then the counts.
- If the warnings need more than six rows and would leave no room for a panel, the longest are cut short with an ellipsis. They're also cut short if undo's question needs their rows.
- From 60 columns up, a row that ends in an ellipsis still counts as seen. In a narrower window, `d` needs the example's whole tape, or the whole rule or goal, to be on the screen. Otherwise it does nothing.

### The file
- An unknown line, or a second `start`, `limit`, `tapes` or rule for one place, is refused. Comments count in a bad line's number, and the message for an unknown line says that a comment begins with `#`. A file with nothing but comments opens as a new bench.
- A save writes `start`, `limit`, the rules, the examples, the goals and `tapes`, in that order.
- A new file gets a `start` line, but one that's empty or has only comments counts as a file without one. Once a save has added the line it stays, even after an undo.
- Only an editor adds, changes or removes a comment. A save takes those that the file has at that moment, as they're written, with no need for `r`. The opening block stays at the top, and those that end the file stay at the end. The empty line that ties a comment to the line above is kept, and the others around comments aren't.
- A rule that's given another state or symbol becomes the last rule, and takes its comment along. Undo puts a deleted line back beside its comment.

### Saving and reloading
- If the file was changed elsewhere, in more than its comments and layout, edits aren't saved. A save that failed is tried again at the next edit, every 5 seconds and on quitting.
- Work that's still unsaved at the end is printed with the file's comments, and the exit code is 1. That includes unsaved edits that a reload replaced, unless undo brought them back. The screen warns of those until then.
- Undo lasts until the program ends. Undoing a reload puts the student's own version back, and a reload that changed only comments or layout is nothing to undo.
- Undo's question takes the place of the list of keys. `y` goes ahead, Ctrl-C quits, and any other key or a paste only cancels. A click doesn't answer.
- `r` on a file that can't be loaded changes nothing, and says why for 6 seconds.
- After `r` finds that the file is gone, the warning stays until the file is next saved or loaded, and the bench counts as unsaved even if another file takes its place. In a new bench that has had no file and no edit, `r` does nothing.
- A file that's gone is only written again by an edit, an undo or the retry of one. It gets the comments and any `start` line that it was last seen with.
