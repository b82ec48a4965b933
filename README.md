# Turing Machine Test Bench

This is a terminal program for a student who is writing a Turing machine and wants to know whether it works. You write the machine's table, add example tapes, and see which ones pass. You can open an example to step through its run either way, beside a picture of the whole run. The bench lists missing and unused rules, and recognizes some runs that will never stop. If you give it goals, it finds the shortest tapes that your machine gets wrong.

## Try it

Run these commands in the project's folder. They build the program, and open a copy of a machine that should add one to a binary number.

    stet build
    cp samples/increment.tm tmp/mine.tm
    tmp/main tmp/mine.tm

The screen says that 2 of 3 examples pass. Press Tab, Down, Down and Enter to open the one that fails. In a window of 80 columns and 18 rows, it looks like this:

    ╭ ✗ fail: 111 -> halt 1000 ────────────────────────────────────────────────────╮
    │ It got stuck after 7 steps: there's no rule for carry reading _.             │
    ╰──────────────────────────────────────────────────────────────────────────────╯
    ╭ Step 7 of 7, head at cell -1 ────────────────────────╮╭ Whole run ───────────╮
    │                                                      ││     ████████████     │
    │                                                      ││     ▀▀▀▀▀▀▀▀████     │
    │ 0 right   _ _ 1 1 1 _ _                              ││     ████████████     │
    │ 1 right   _ _ 1 1 1 _ _                              ││     ████████████     │
    │ 2 right   _ _ 1 1 1 _ _                              ││     ████████▀▀▀▀▄▄▄▄ │
    │ 3 right   _ _ 1 1 1 _ _                              ││     ████████████████ │
    │ 4 carry   _ _ 1 1 1 _ _                              ││     ████████████     │
    │ 5 carry   _ _ 1 1 0 _ _                              ││     ████▀▀▀▀▀▀▀▀     │
    │ 6 carry   _ _ 1 0 0 _ _                              ││     ████████████     │
    │ 7 carry   _ _ 0 0 0 _ _                              ││     ████████████     │
    │             ▲                                        ││ ▄▄▄▄▀▀▀▀████████     │
    │ Missing rule: carry _ -> ?                           ││▸████████████████     │
    ╰──────────────────────────────────────────────────────╯╰──────────────────────╯
    left back  right step  space play  e rule  escape close  ? help  q quit

The machine lacks a rule. Press `e`, type `1 S halt` and press Enter to write it. Left and Right step through the mended run. Press Esc to go back, and 3 of 3 pass. `?` lists the keys, and `q` quits.

To start from nothing, name a file that doesn't exist. There's a bug to find in samples/palindrome.tm, and samples/fates.tm has a busy beaver, a repeat, a march and a counter.

## Rules and examples

The file is plain text. At a prompt, type the same lines without their first word.

    start carry
    limit 10000
    rule carry 1 -> 0 L carry
    rule carry _ -> 1 S halt
    example 1 -> halt 10

- A rule is `STATE READ -> WRITE MOVE NEXT`. A move is `L`, `R` or `S` (stay). A symbol is one character, and `_` is the blank. The machine stops when it enters `accept`, `reject` or `halt`.
- An example is `TAPE -> RESULT`. The head starts on the tape's first symbol, and there are endless blanks on both sides. The result is a final state, which may be followed by the final tape, or else `endless`. Final tapes are compared without the blanks around them, wherever the head is.
- With no `start` line, the machine starts in the state of the first rule. A save only adds that line to your file if it would otherwise start somewhere else.
- The step limit is 10,000 for a new bench, and `l` changes it.

| A run is | when | and its example |
|-|-|-|
| stopped | it enters a final state | passes if the state and any expected tape match |
| stuck | the table has no rule for its state and symbol | fails |
| endless | its tape, head and state repeat exactly, or it repeats the same steps further and further out over blank tape | passes if `endless` was expected |
| undecided | none of those has happened by the step limit | neither passes nor fails |

An undecided example may still need a rule that it hasn't used yet. While there is one, any unused rules are listed under "Unused within the limit".

## Saving

Each edit is saved to the file at once, and `u` undoes it. You can also change the file in an editor, and press `r` to load it. Undoing that asks first, since the editor's version is then lost.

If an edit can't be saved, a warning says so, and quitting prints the bench. If `r` finds that the file is gone, the bench stays, with a warning. Your next edit writes the file again, or quitting prints the bench.

## Comments

A line that begins with `#`, after any spaces or tabs, is a comment. Write one in your editor, anywhere in the file, for your name, for a note or to switch a line off. Then press `r` if the bench is open.

    # Ada, exercise 3: add one
    start carry
    # carry walks left
    rule carry 1 -> 0 L carry
    # rule carry _ -> 1 S halt

Only a whole line can be a comment. Anywhere else, and at a prompt, `#` is an ordinary symbol. Comments have no effect, and the screens don't show them.

A save lays the file out afresh, and keeps every comment: at the top, at the end or beside its line. That's the line below it, or the line just above if an empty line follows the comment. It stays with that line through edits, moves and undos. Deleting the line leaves the comment where it was, and undo never changes one.

## Goals

A machine can pass every example and still be wrong, as samples/balanced.tm does. Its goals say what it should do, and on which tapes to try it:

    goal a^n b^n -> accept
    goal $w -> reject
    tapes ab 8

Open a copy and press `g`. Four of the 511 tapes fail. Tab and Enter add the shortest as an example, and open it. Press Left and `e`, change the rule's `accept` to `reject`, and press Enter and Esc. Now they all pass.

In Goals, `a` adds a goal, `e` edits it, `d` deletes it and `k` moves it up. In either panel, `t` sets the tapes, `l` sets the step limit and Esc goes back.

A goal is `PATTERN -> RESULT`. A pattern is parts, with spaces between them:

| Part | Fits |
|-|-|
| `a` | that symbol |
| `a^n` | that symbol n times, from zero up |
| `$w` | any word, even an empty one |
| `~w` | that word backwards |

- The letters are from a to z. Each has one value throughout its goal, and is either a count or a word. A pattern has no blank, except that `_` alone is the empty tape.
- The result is as in an example, but any final tape is written in parts, as in `$w 0 1^n -> halt $w 1 0^n`. It may have blanks, and only the pattern's letters.
- The first goal that fits the whole tape decides it. If it fits several ways, the first part is as short as possible, then the second, and so on. A tape that fits no goal is skipped.
- `tapes ab 8` is every tape of 0 to 8 of those symbols: shortest first, and then in dictionary order by the symbols as given.

Tapes are only tried while that screen is showing, and the keys work meanwhile. Counterexamples lists the first 100 tapes that fail, and then the first 100 that are undecided. Changing the machine, the limit, the goals or the tapes starts the trial afresh. The table, the missing and unused rules and the count of passing examples go by the examples alone.

## Limits

These are the limits of the screen:

- The overview and the goals work in a window as small as 60 by 10. A short one shows only the panel that has the focus, and `d` only deletes a row that you can see.
- An open example may need 12 rows at 60 columns to show its tape.
- While the examples are being run, the screen doesn't say so, and keys wait.

These are the limits of a bench and its file:

- The step limit can be from 1 to 1,000,000.
- A goal may have four different letters. A trial's tapes can be up to 20 symbols long, and there can be up to 100,000 of them.
- The file must be UTF-8, with LF or CR LF line ends. With CR alone and a comment first, it opens as a new bench.
- There's no rescue file. Work that can't be saved is printed when you quit, so it's lost if you close the terminal's window instead, or if SIGTERM comes while slow examples are being run.
- Quitting doesn't check the file. If another program has changed or removed work that was saved, the bench only notices at your next edit or `r`.

A comment is always kept, but in three cases its place is a guess:

- When you undo a reload, the bench can't know which of your editor's lines was which. A comment goes to a line that's the same, or else the same up to its arrow, or else in the same place. If there's none, it stays where it was.
- A deleted line's comment becomes a neighbor's once you quit, load a different bench, or change the comments next to it in an editor.
- A comment on `start` or `limit` joins the opening block if a save makes that the first line. From the next sitting on, it stays at the top.

## What's proved

`stet prove` shows that these hold for every machine and tape, against the definition of a Turing machine in src/setup.stet:

- Each step does what the table says. However a run is wound forward and back, it has exactly the tape, head and state that belong to that step.
- A machine that's called endless never stops. A repeat is exact, and a march applies the same rules and moves the head by the same distance in every lap, forever.
- A machine that repeats exactly, or finishes a lap of a march, within the step limit is called endless, in less than twice the steps that it needed. A lap of a march ends in the state that it began in, with the same tape around the head: all of it ahead, and as far behind as the lap went.
- A run that's called stopped or stuck really ends there. One that's called undecided has taken every step that the limit allows, and could take another. Judging a run never takes forever.
- An example passes exactly when its run ends as expected. An undecided run neither passes nor fails, and a stuck one always fails.
- The missing rules are exactly the empty places in the table, each listed once, with the most needed first. "Needed by N examples" counts exactly those that get stuck there within the limit, and such a place is always on the list.
- The unused rules are exactly those that no example applied in the steps that it ran, each listed once. When the list's title is "Unused rules", no example would apply one however long it ran.

These are proved of a trial:

- The tapes are all those of the given symbols up to the length, each once and in the order above. The proof assumes that no symbol is given twice. Refusing a repeated one is only tested.
- Each tape so far is counted exactly once, under its verdict and under the first goal that fits it, or else as skipped.
- The goal turns the tape into an example, which is run and judged like any other.
- The list has just the first 100 failing tapes so far, and then the first 100 undecided ones.
- The trial is always of the present machine, limit, goals and tapes.

The goal's own part is only tested: whether it fits a tape, what it expects, and that its example has that very tape.

These are proved of editing, once a key or a typed line has been understood:

- Writing, moving or deleting a rule adds and removes no other rule. It's refused exactly when it would land on another rule's place.
- Undo brings back the bench as it was before the last change.
- After an edit, an undo or a reload, an open example is a run of the new table, at the same step, or at its last if the run is now shorter. It closes if the examples changed.

The last two are proved of undo, and of the code that records a change. That every edit and reload goes through that code is only tested.

It's proved that a changed bench is handed over to be saved before its examples are run again. That it then reaches the file is only tested.

It's proved that a comment in a file of UTF-8 text is never refused, and adds nothing to the bench. Any other file is refused, even if the bad character is in a comment. Telling which lines are comments, and keeping them in a save, are only tested.

The proofs stop at the values that are handed to the screen. They cover calls that return, and any index or sum that isn't proved safe is checked at run time.

## What's only tested

`stet test --scripts` runs the tests. They check the things below, which aren't proved.

- An open example's stacked tapes, marked head, active rule and strip are compared cell by cell with a plain simulator. That's done on random machines and screen sizes, through steps, scrolls, edits, undos and reloads. Strips of more than 1,000 steps are checked on one machine only.
- A plain search on random machines checks that the proofs' idea of a march covers the usual one.
- The table, its highlight, the lists, the explanations and the number of examples that pass are checked on fixed screens. So is the title "Unused within the limit".
- Small windows are tried with random benches, sizes, keys and warnings. From 60 by 10 up, the selected row and every warning have to be shown, and at any size `d` may only delete what's on the screen.
- Which tapes a goal fits, and what it expects of them, are compared with a plain search on random goals. Whole trials of random machines are compared with the same tapes written out as examples.
- Tests of the goals' screen check its words, counts, columns and selection, that a counterexample opens, and that a trial only starts afresh when it has to. They check that a trial stops for the keys, but how long a key waits was only measured by hand.
- Tests check how rules, examples, goals and tapes are read, and which key does what. They also edit the examples, the goals, the tapes, the start state and the step limit.
- Random files check that a save keeps each comment once, and adds nothing but the empty line after a tied one. Where it puts them is compared with a plain model, through random edits, moves, undos and failed saves. Fixed files check that comments change nothing on the screens.
- Random edits check that a saved file opens as the same bench, and only gains a `start` line when it needs one.
- The question before a reload is undone, and the warning that the file is missing, are checked on fixed screens.
- Saving is tried with a full or failing disk, a power cut, a signal while the examples are being run, and a file that can't be read, is gone or was changed elsewhere. Random orders of edits, undos, reloads, lost files and disk faults check that work ends up saved or printed. The compiler lets only src/bench_file.stet, of the program's modules, use files.
