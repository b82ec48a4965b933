# Reviews

## 2027-01-06, of 677beaa

Tried, in the built program on a terminal:
- 200 random machines with goals, odd symbols (`#`, `$`, `^`, `~`, `é`), comments, CR LF and a byte-order mark. Every trial's counts agreed with a separate simulator's.
- 30 sittings of random keys, edits and window sizes. None panicked, lost a comment or left a file that wouldn't open.
- 900 random machines, and six chosen slow ones, at the limit of 1,000,000. Each opened within a quarter of a second.
- A file that's removed, replaced, cut short, reached through a link, in a missing folder or open in two runs. A paste, and a hangup just after an edit.

No wrong verdict, count or list was found. Both bugs are in keeping comments.

### Bug 1: `r` while the file is gone loses every comment
Input: samples/increment.tm with `# Ada` as a new first line. Open it, and remove the file. Press `r`, which shows an empty bench, then `u` and `q`.

Right answer: the file is written again, with `# Ada`. NOTES.md says of a save's comments, "If the file is gone, it takes those that were last seen", and rule 7 says that work is never lost silently. An edit with no `r` before it does keep them.

What it did: it wrote the rules and the examples with no comment, gave no warning, and exited with 0.

The screen's own advice leads there too. Rename a commented file's folder while it's open, and change the limit. It says "Not saved: … no such file or folder. (r reloads the file.)". Press `r` and `q`. The unsaved work is printed with no comments, though NOTES.md says that it's printed with them.

### Bug 2: editing a line can leave its comment on another line
Right answer, in all three cases: the comment stays above its line. NOTES.md says that it "goes with the line below it" unless that line is deleted, and README.md says "beside its line". The wrong places are saved with no warning, and the screens don't show comments, so a student could hand the file in like that.

a. Open this file. Press `g`, Down and `k`. Then press `e`, and change the goal to `a^n b^n -> accept`.

    # Ada
    start s
    # the rest
    goal $w -> reject
    # balanced
    goal a^n b^m -> accept

The file now ends as below. If she quits and starts again between `k` and `e`, `# balanced` stays above its goal.

    goal a^n b^n -> accept
    # the rest
    goal $w -> reject
    # balanced

b. Open this file. Press Tab and `d`. Then press `e`, and change the example to `01 -> halt`.

    # Ada
    start s
    # zero
    example 0 -> halt
    # one
    example 1 -> halt
    # two
    example 10 -> halt

The file now ends as below, so the edited example has the deleted one's comment, and its own has gone to the next.

    # zero
    example 01 -> halt
    # one
    # two
    example 10 -> halt

c. Open samples/increment.tm with `# skip zeros` above `rule right 0 -> 0 R right`. Press Enter, and change that rule to `right 2 -> 2 R right`. The rule moves to the end of the rules, and `# skip zeros` stays behind, above the rule for `right 1`.

### For the owner to decide
Each of these was seen, and could hurt a student, but may be as you want it.
- `u` after `r` overwrites what she wrote in her editor, and there's no redo. If she had switched a rule on by taking its `#` away, both the rule and the comment are then gone. Should that warn, or keep a copy?
- `r` on a file that's gone shows an empty bench with no warning, and `q` then exits with 0, dropping the only copy. Should it say that the file is missing?
- A comment that isn't UTF-8, such as `# Zoë` saved as Latin-1, gets the whole file refused, with no line number. The ticket says that a comment "may hold any text".
- A file whose lines end in CR alone, and whose first line is a comment, is all one comment. It opens as a new bench, with no warning.
- README.md's two limits of saving are as it says. Unsaved work is lost if the window is closed. Saved work that another program or a second run has replaced is lost on quitting, with exit code 0.
- Two long tapes that begin alike look the same in the list, as 16 symbols do at 80 columns, and NOTES.md lets `d` delete either.

## 2027-01-06, a second review, of 544b2b0

The code is the same as above, so both of those bugs are still open. This review looked elsewhere. Tried, in the built program on a terminal:
- 200 random sittings with keys, clicks and the wheel, each typed slowly and then in a burst. None panicked. Fourteen left different files, all because `u` or `r` came before the last edit was saved.
- Large benches: 20,000 commented examples, a tape of 100,000 symbols, 26,000 rules, and trials of 65,535 tapes that are undecided or have four-letter goals. The slowest took 33 seconds.
- Ctrl-Z, Ctrl-C, SIGTERM and a closed window, just after an edit or while the examples are being run again.
- Hard and dangling links, a name of 253 characters, a folder, pipes, and a file with the same content twice.
- Symbols that join into one letter, right-to-left symbols, control characters in comments, long names, and a line of 6,000 symbols at a prompt.
- Prompts, the help and open examples in small windows, and `r` behind a prompt.

No wrong verdict, count or list was found. There's one new bug, which takes a slow bench.

### Bug 3: an edit is lost if the window is closed while the examples are being run again
Input: samples/increment.tm with `limit 1000000`, with the added line `rule carry _ -> 1 S right`, and with these 200 examples in place of its own:

    python3 -c 'for i in range(200): print(f"example {i:b} -> halt {i+1:b}")'

Open it, and 193 of 200 pass. Press Down and Enter, change the rule to `carry 0 -> 1 S right`, and press Enter. Now every example runs to the limit, and the screen is frozen for about 7 seconds. After one second, close the window, as a student might who thinks that it has hung.

Right answer: the file has the edited rule. Rule 7 says that work is never lost silently, and README.md says "Each edit is saved". Its limit on closing the window is for work that can't be saved, and this file could be written all along.

What it did: it ended 5 seconds later, and the file still had `carry 0 -> 1 S halt`. SIGTERM loses the edit too. It prints "stopped: the grace period after a signal ran out" and exits with 143, without the bench or a word about unsaved work. Ctrl-C at the same moment waits, and does save the edit.

The loss needs more than 5 seconds of the freeze to be left, so a faster computer needs more examples.

### For the owner to decide
Each of these was seen, and follows the rules as they're written.
- Switching a rule off can change the start state for good. Take `rule a 1 -> 1 R b`, `rule b _ -> _ S accept` and `example 1 -> accept`, with no `start` line. Switch the first rule off, press `r`, and add an example. The save writes `start b`. With the rule switched on again, the example that passed now fails. Should a save leave out a `start` that she never set?
- A save drops the empty line that ties a comment to the line above it, so the comment then reads as the next line's. Take `start s`, `goal a -> accept`, `# about a`, an empty line and `goal b -> reject`. Change the limit, press `r`, and move the second goal up: `# about a` goes with `goal b`. Should a save keep that empty line?
- An open example shows no tape at 60 by 10, and an endless one may need 12 rows. README.md only promises that size for the overview and the goals, but SPEC.md says that opening a failure shows the tape.
- "Not loaded" goes after 6 seconds, and then nothing says that the verdicts are of an older version than the file's. Pressing `r` again doesn't restart that time, so its warning can be gone in under a second. Should it stay until the file loads?
- Nothing on the screen says that the examples are being run, and no key works meanwhile. At the limit of 1,000,000, each edit of the machine took 4 seconds with 100 undecided examples, and 14 with 400.
