# Interpreter Day Ledger

`dayledger` keeps a courthouse's interpreter assignments in files that survive crashes. A proceeding of over two hours gets a team of two, who swap every thirty minutes.

## Using it
Build it with `stet build -o tmp/dayledger`, and put that on your PATH.

    dayledger add "Ana Ruiz" Spanish
    dayledger add "Ben Okafor" Spanish French
    dayledger interpreters
    dayledger book 2027-01-11 CR-1042 --from 09:00 --to 10:30 --language Spanish --room 4B
    dayledger extend 2027-01-11 CR-1042 --to 11:15
    dayledger day 2027-01-11
    dayledger cancel 2027-01-11 CR-1042

There, `day` prints:

    Ana Ruiz, 2027-01-11
      09:00-11:15  CR-1042 (Spanish, room 4B), with Ben Okafor
        turn 09:00-09:30
        turn 10:00-10:30
        turn 11:00-11:15

    Ben Okafor, 2027-01-11
      09:00-11:15  CR-1042 (Spanish, room 4B), with Ana Ruiz
        turn 09:30-10:00
        turn 10:30-11:00

- A proceeding is known by its date and its name, so two on one date need different names. Case and extra spaces don't matter in any name.
- Times are HH:MM, from 00:00 to 24:00.
- The ledger chooses the interpreters. To choose them yourself, give `book` an `--interpreter NAME` for each, or give `extend` a `--partner NAME`.
- With `--dry-run`, `book` and `extend` say who would be assigned, and save nothing.
- `day --interpreter NAME` prints one person's sheet. Adding someone again gives them more languages.

| Exit code | Meaning |
|-|-|
| 0 | It's done, and any change is on disk. |
| 1 | The request was refused, and nothing changed. |
| 2 | The command line is wrong. |
| 3 | The ledger is missing, damaged or in use, or the disk failed. The message says if the change may have been saved. |
| 4 | It's done, but the output couldn't be written. |

## The files
The ledger is in the folder `data`, or the one that `--data FOLDER` names. The first `add` creates it. It holds a log of every change, which each command replays. With 250,000 proceedings, a command takes under a second and about 100 MB of memory.

After a crash, just run the next command. Repeating the one that was cut off never does its work twice. Commands that run at once take turns, and give up after waiting about a minute. Even `day` needs to write to the folder, since it makes sure that what it prints is on disk.

To back up, copy the whole folder while no command is running. A damaged record stops the ledger from opening. But a log whose end was lost or damaged, as by a copy that didn't finish, can look like one that crashed, and then opens without its last changes.

## What's proved, and what's tested
These are proved of every schedule, whether it was just changed or replayed:
- No interpreter is assigned to two proceedings that overlap, and everyone assigned speaks the language.
- A proceeding of over two hours has exactly two different interpreters, and any other has one.
- A team's turns alternate, cover the whole proceeding without gaps or overlaps, and last at most thirty minutes.
- Extending a team's proceeding leaves each turn's start and interpreter as they were.
- A change touches no other proceeding, and a refused change touches nothing.
- A booking whose team has been chosen is accepted exactly when its name is unused on that date, and the team speaks the language and is free.
- A change is committed only once the log has accepted its record, and a record decodes to the change that was encoded.

The rest is only tested:
- That replay rebuilds the rotations that were printed. Simulations kill each command, cut the power and fail the disk at its file operations, and run commands at once.
- Choosing interpreters, adding their languages, and the printed sheets. These are compared with a slow model.
- Matching names, reading the command line, and reporting damaged files.

## The code
- src/rules has the rotations, the roster and the schedule, and does no input or output.
- src/engine has the log, and the `Booking` that must be committed or canceled before a day can be printed.
- src/command has the command line and the text that it prints.

NOTES.md has the open questions about the spec, and the smaller rules.
