# Notes

## Open questions
None.

## Rules that must always hold
1. My machine does exactly what my table says, one rule for each step.
2. A machine that would stop is never called endless. It's called endless only when a configuration repeats exactly, or it provably marches off over blank tape.
3. Any other run that is still going at the step limit is undecided. It neither passes nor fails.
4. Rewinding restores the tape, the head and the state exactly.
5. An example passes only when its run ends the way that I said it would.
6. The lists of missing and unused rules leave none out, and name none wrongly or twice.
7. Nothing that I wrote, in the bench or in my editor, is lost silently, and a file that the bench can't read is never overwritten.
8. In a window of at least 60 by 10, the panel with the focus shows its selected row, and no warning is dropped to make room.
9. `d` never deletes a rule, an example or a goal that I can't see.
10. A list titled "Unused rules" never has a rule that one of my examples would apply, however long it ran.
11. "Tried" means that every tape was counted exactly once, and the first failure listed is the first there is.
12. A tape gets the same verdict in the trial as it would as an example.
13. I never see a count or a counterexample left over from an earlier machine, limit, goal or set of tapes.
14. A comment never changes what my machine does, or any verdict, count or list.
15. Every file that opened before there were comments still opens, and means the same.
16. A saved file opens as the bench that I had, with the same start state.
17. Editing a line never parts it from its comment.

## Other rules that a user would notice
- A machine that stops, or is shown to be endless, on the last step that the limit allows isn't undecided.
- Cycles are looked for after 1, 3, 7, 15… steps and at the limit. So an endless run may be shown for up to twice the steps that it needed, and its explanation names the last lap.
- The table has a row for each state that's named, and a column for the blank and each symbol in a rule or an input. Every empty place is a missing rule, even one that can't be reached. Those that examples got stuck on come first.
- A rule can't be added or moved onto another rule's place.
- A symbol has to be visible and one column wide. A state's name is one word, with no invisible character such as a zero-width space or a joiner.
- With fewer than 15 rows above the warnings, the overview shows only the panel that has the focus. Tab still reaches all four. The list of keys gives up its rows if that panel needs them.
- If the warnings need more than six rows and would leave no room for a panel, the longest are cut short with an ellipsis. That takes a very long path or name, or a narrow window.
- From 60 columns up, a row that ends in an ellipsis still counts as seen. In a narrower window, `d` needs the example's whole tape, or the whole rule or goal, to be on the screen. Otherwise it does nothing.
- An example opens at its last step, and stays at its step when a rule is edited.
- A tape that's been scrolled follows the head again after a step or an edit. While the head is out of view, it isn't marked.
- A rule that an undecided example would only apply after the step limit is listed as unused, and is yellow in the table. So while any example is undecided, a list that isn't empty is titled "Unused within the limit", and the help says why.
- The strip leaves out steps and cells when a run has more than it has room for. If the head's cell is left out, the head takes the place of the nearest one on its left. The stacked tapes leave out no steps.
- A save writes the whole file in the standard layout. An unknown line, or a second `start`, `limit`, `tapes` or rule for one place, is refused. With no `start`, the first rule's state is the start.
- A save adds a `start` line to a file that has none only if the file would otherwise open with another start state. That goes for a file that's empty or has only comments too. Once the line is there it stays, even after an undo. A new file gets one, and a file that has gone is written again as it was last seen.
- Comments count in a bad line's number, and the message for an unknown line says that a comment begins with `#`. A file with nothing but comments opens as a new bench.
- A save keeps every comment as it was written. The file's opening block of comments stays at the top, and those that end it stay at the end. Any other goes with the line below it, or with the line just above it if an empty line follows. That empty line is kept, and the others around comments aren't.
- A comment stays with its line through edits, moves and undos. A rule that's given another state or symbol becomes the last rule, and takes its comment along. Moving a goal above one that's just the same counts as an edit, since their comments may differ.
- A deleted line's comment stays where it was, and undo puts the line back beside it. The bench forgets whose it was when it quits, when it loads a different bench, or when an editor changes that run of comments.
- Only an editor adds, changes or removes a comment. A save takes the comments that the file has at that moment, with no need for `r`, and undo leaves them alone. If the file is gone, it takes those that were last seen.
- If the file was changed elsewhere, in more than its comments and layout, edits aren't saved, and the screen says so. `r` loads that version, and undoing that puts the student's own back.
- Undoing a reload asks first, in place of the list of keys. `y` goes ahead, Ctrl-C quits, and any other key or a paste only cancels. A click doesn't answer. The warnings are cut short if the question needs their rows. A reload that changed only comments or layout is nothing to undo.
- `r` on a file that's gone changes nothing, and warns until the file is next saved or loaded. Only an edit or an undo writes it again, or the retry of one that couldn't be saved. Until then the bench counts as unsaved, even if another file takes its place. In a new bench that has had no file and no edit, `r` does nothing.
- Work that's still unsaved at the end is printed with the file's comments, and the exit code is 1. That includes unsaved edits that a reload replaced, unless undo brought them back. The screen warns of those until then.
- An edit or an undo is saved before the examples are run again, so closing the window or SIGTERM can't lose it. A save that failed is tried again at the next edit, every 5 seconds and on quitting.
- Undo lasts until the program ends.
- A pattern may have `~w` before `$w`, or without it. A result's tape is always in parts, so it's `halt 1 0` and not `halt 10`.
- The goals and then the tapes are saved after the examples. `t` can change the tapes, but only undo or an editor takes the line away.
- A trial that's left, for the overview or for a run, goes on from where it was. It keeps going behind a prompt or the help. Until it's done, each goal shows the tapes that it has decided so far.
- A key waits for the trial for at most a quarter of a second beyond one tape's run. That doesn't count the key's own work, such as opening a run.
- A reload that only reorders the rules counts as a change of machine, and starts the trial afresh.
- A fresh trial selects the first counterexample that it shows. `k` keeps the selection on the goal that it moved.
- A counterexample is the same as an example if they're written alike. So `1 -> halt 10` is added beside `1 -> halt 10_` or `1 -> halt`.
- In a short window, the goals' screen shows the counts and the panel that has the focus. The list of keys gives way first, and then the counts, if the warnings leave no other room for the selected row.
