# Reviews

## 2027-01-06, of 677beaa

Tried, in the built program on a terminal:
- 200 random machines with goals, odd symbols (`#`, `$`, `^`, `~`, `é`), comments, CR LF and a byte-order mark. Every trial's counts agreed with a separate simulator's.
- 30 sittings of random keys, edits and window sizes. None panicked, lost a comment or left a file that wouldn't open.
- 900 random machines, and six chosen slow ones, at the limit of 1,000,000. Each opened within a quarter of a second.
- A file that's removed, replaced, cut short, reached through a link, in a missing folder or open in two runs. A paste, and a hangup just after an edit.

No wrong verdict, count or list was found. Both bugs are in keeping comments.

### Bug 1: `r` while the file is gone loses every comment
Input: samples/increment.tm with `# Ada` as a new first line. Open it, and remove the file. Press `r`, which shows an empty bench, then `u` and `q`.

Right answer: the file is written again, with `# Ada`. NOTES.md says of a save's comments, "If the file is gone, it takes those that were last seen", and rule 7 says that work is never lost silently. An edit with no `r` before it does keep them.

What it did: it wrote the rules and the examples with no comment, gave no warning, and exited with 0.

The screen's own advice leads there too. Rename a commented file's folder while it's open, and change the limit. It says "Not saved: … no such file or folder. (r reloads the file.)". Press `r` and `q`. The unsaved work is printed with no comments, though NOTES.md says that it's printed with them.

### Bug 2: editing a line can leave its comment on another line
Right answer, in all three cases: the comment stays above its line. NOTES.md says that it "goes with the line below it" unless that line is deleted, and README.md says "beside its line". The wrong places are saved with no warning, and the screens don't show comments, so a student could hand the file in like that.

a. Open this file. Press `g`, Down and `k`. Then press `e`, and change the goal to `a^n b^n -> accept`.

    # Ada
    start s
    # the rest
    goal $w -> reject
    # balanced
    goal a^n b^m -> accept

The file now ends as below. If she quits and starts again between `k` and `e`, `# balanced` stays above its goal.

    goal a^n b^n -> accept
    # the rest
    goal $w -> reject
    # balanced

b. Open this file. Press Tab and `d`. Then press `e`, and change the example to `01 -> halt`.

    # Ada
    start s
    # zero
    example 0 -> halt
    # one
    example 1 -> halt
    # two
    example 10 -> halt

The file now ends as below, so the edited example has the deleted one's comment, and its own has gone to the next.

    # zero
    example 01 -> halt
    # one
    # two
    example 10 -> halt

c. Open samples/increment.tm with `# skip zeros` above `rule right 0 -> 0 R right`. Press Enter, and change that rule to `right 2 -> 2 R right`. The rule moves to the end of the rules, and `# skip zeros` stays behind, above the rule for `right 1`.

### For the owner to decide
Each of these was seen, and could hurt a student, but may be as you want it.
- `u` after `r` overwrites what she wrote in her editor, and there's no redo. If she had switched a rule on by taking its `#` away, both the rule and the comment are then gone. Should that warn, or keep a copy?
- `r` on a file that's gone shows an empty bench with no warning, and `q` then exits with 0, dropping the only copy. Should it say that the file is missing?
- A comment that isn't UTF-8, such as `# Zoë` saved as Latin-1, gets the whole file refused, with no line number. The ticket says that a comment "may hold any text".
- A file whose lines end in CR alone, and whose first line is a comment, is all one comment. It opens as a new bench, with no warning.
- README.md's two limits of saving are as it says. Unsaved work is lost if the window is closed. Saved work that another program or a second run has replaced is lost on quitting, with exit code 0.
- Two long tapes that begin alike look the same in the list, as 16 symbols do at 80 columns, and NOTES.md lets `d` delete either.
