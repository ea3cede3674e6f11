# Interpreter Day Ledger

`dayledger` is a command for a courthouse's interpreter coordinator. It books interpreters for hearings and trials, finds substitutes when someone calls in sick, and prints each interpreter's day. A proceeding of over two hours gets a team of two, who swap every thirty minutes. A shorter one gets one interpreter, who works all of it. The ledger is kept in files, and after a crash it gives the same turns that were printed and handed out.

## Getting started
Build the program with `stet build -o tmp/dayledger`, and put the folder tmp on your PATH. Then go to an empty folder, where you can run all of this page's examples in order. `dayledger --help` lists the commands, and `dayledger book --help` lists one command's options.

Add your interpreters with their languages, book a proceeding, and print the day's sheets:

```sh
dayledger add "Ana Ruiz" Spanish
dayledger add "Ben Okafor" Spanish French
dayledger add "Cy Lam" Spanish Cantonese
dayledger book 2027-01-11 CR-1042 --from 09:00 --to 11:15 --language Spanish --room 4B
dayledger day 2027-01-11
```

The last command prints a sheet for each interpreter who has work:

```text
Ana Ruiz, 2027-01-11
  09:00-11:15  CR-1042 (Spanish, room 4B), with Ben Okafor
    turn 09:00-09:30
    turn 10:00-10:30
    turn 11:00-11:15

Ben Okafor, 2027-01-11
  09:00-11:15  CR-1042 (Spanish, room 4B), with Ana Ruiz
    turn 09:30-10:00
    turn 10:30-11:00
```

To print one person's sheet, give `day` an `--interpreter NAME`.

## Daily work
### Booking, extending and canceling
```sh
dayledger book 2027-01-11 CR-1077 --from 13:00 --to 14:00 --language Spanish --room 2 --interpreter "Cy Lam"
dayledger extend 2027-01-11 CR-1077 --to 15:30
dayledger cancel 2027-01-11 CR-1077
```

- A proceeding is known by its date and its name, so two on one date need different names. Times are HH:MM, from 00:00 to 24:00.
- The ledger chooses the free speakers who have the least work on that date. To choose them yourself, give `book` an `--interpreter NAME` for each.
- An extension keeps the team. If it takes the proceeding past two hours, the ledger adds a partner, or you can name one with `--partner NAME`.
- With `--dry-run`, `book` and `extend` say who would be assigned, and save nothing.

### When someone calls in sick
```sh
dayledger away "Ana Ruiz" 2027-01-11
```

Each proceeding that overlaps the absence goes to a substitute, who works the leaver's turns:

```text
Ana Ruiz is away on 2027-01-11, 00:00-24:00
Cy Lam replaces Ana Ruiz in CR-1042 (Spanish, room 4B) on 2027-01-11, 09:00-11:15
  09:00-09:30  Cy Lam
  09:30-10:00  Ben Okafor
  10:00-10:30  Cy Lam
  10:30-11:00  Ben Okafor
  11:00-11:15  Cy Lam
```

If any proceeding has no substitute, nothing is saved, and the refusal names each of those. Free a speaker for them or cancel them, and try again.

Say that Ana turns up after all, and takes Ben's place:

```sh
dayledger back "Ana Ruiz" 2027-01-11
dayledger replace 2027-01-11 CR-1042 "Ben Okafor" --with "Ana Ruiz"
```

- `back` clears exactly the time that it's given, and returns no work.
- `replace` hands over one place in one proceeding, and marks nobody away. Without `--with`, the ledger chooses the substitute.
- With `--dry-run`, `away` and `replace` say who would take over, and save nothing.

### Planned time away
```sh
dayledger away "Ana Ruiz" 2027-02-01 --until 2027-02-12
dayledger back "Ana Ruiz" 2027-02-08 --to 12:00
dayledger away "Ben Okafor" 2027-03-01 --for-good
dayledger interpreters --on 2027-02-08
```

The last command lists the roster, and says who is away on that date:

```text
Ana Ruiz: Spanish (away 12:00-24:00)
Ben Okafor: Spanish, French
Cy Lam: Spanish, Cantonese
```

- `away` and `back` cover the same hours on each date, which are 00:00 to 24:00 unless `--from` or `--to` is given.
- Nobody is given a proceeding that overlaps their time away, and their sheet shows that time.
- Nobody is removed from the roster or renamed. If someone has left, mark them away for good.

### Changing someone's languages
```sh
dayledger add "Ben Okafor" "Haitian Creole"
dayledger drop "Ben Okafor" French
```

Each command prints the interpreter's line, which ends up as:

```text
Ben Okafor: Spanish, Haitian Creole
```

- Adding someone again gives them more languages. Each comes last, even if it's one that was dropped.
- Separate languages with spaces, and put quotes around one of several words. `add` refuses a language that has a comma, with exit code 2, and saves nothing. That includes Arabic (،), ideographic (、) and full-width commas. Other names may have commas.
- `drop` takes away one or more languages. It's refused if the interpreter lacks one of them, or would have none left. So to mend a typo in someone's only language, add the right one first.
- It's also refused while they're assigned to a proceeding in one of those languages, even one that's over, since everyone assigned has to speak the language. The refusal names each of those. Hand them over with `replace` or cancel them, and try again.
- So a lapsed certificate can't be recorded without changing the work that was done under it, and the ledger goes on choosing that person for the language. The way round it is to name another interpreter, with `--interpreter` when you book. `extend` has `--partner` for that, and `replace` has `--with`. Check the substitutes that `away` chooses, too.

## The files
The ledger is in the folder `data`, or the one that `--data FOLDER` names. The first `add` creates it. It holds a log of every change, which each command replays. Commands that run at once take turns, and give up after waiting about a minute.

**Keep room on the disk for a second copy of the log.** Any command may have to copy the log as it opens the ledger, even if nothing has crashed. That includes `day`, which writes to the folder to make sure that what it prints is on disk. Without that room the command exits with 3, and nothing is lost.

**After a crash, just run the next command.** Repeating the one that was cut off never does its work twice. If an `away` had already been saved, its repeat lists no hand-overs, so look for them with `day`.

**To back up, copy the whole folder while no command is running.** A damaged record stops the ledger from opening. But a log whose end was lost or damaged, as by a copy that didn't finish, can look like one that crashed, and then opens without the changes that it lost, and may give no warning. So compare a backup with the original, as `diff -r` does.

With 250,000 proceedings and any mix of 30,000 `away`s and `back`s, a command takes about a second at most, and about 100 MB of memory. The proceedings take most of that, and the heaviest mix that was measured came to 135 MB. At that size, each saved `drop` adds up to 5 ms to every command.

## Exit codes
| Exit code | Meaning |
|-|-|
| 0 | It's done, and any change is on disk. |
| 1 | The request was refused, and nothing changed. |
| 2 | The command line is wrong. |
| 3 | The ledger is missing, damaged or in use, or the disk failed. The message says if the change may have been saved. |
| 4 | It's done, but the output couldn't be written. |

## How names are matched
The name of an interpreter, a language or a proceeding is printed as it was first spelled. Two spellings are *lookalikes*, and mean the same name, if they differ only in these ways:
- Case, extra spaces and invisible characters. Turkish ı and İ count as i.
- The forms that Unicode counts as compatible, such as full-width letters, ligatures, or an accent that's typed separately.
- The kind of dash, for all that Unicode calls dashes.
- The kind of double quotation mark, among `"` and U+201C to U+201F.
- The kind of apostrophe, among those in this table and their full-width and Greek forms (U+FF07, U+FF40, U+0374, U+0384, U+1FEF and U+1FFD).

| Apostrophes | Code points |
|-|-|
| On keyboards: ' \` ´ | U+0027, U+0060, U+00B4 |
| Quotation marks and the prime: ‘ ’ ‚ ‛ ′ | U+2018 to U+201B, U+2032 |
| Modifier letters: ʹ ʻ ʼ ʽ ʾ ʿ | U+02B9, U+02BB to U+02BF |
| The Armenian apostrophe and the Hebrew geresh | U+055A, U+05F3 |
| The saltillo: Ꞌ ꞌ | U+A78B, U+A78C |

No list can hold every lookalike, and any other character makes a different name. So do accents. José and Jose are two people, and so are Ștefan with Ș (U+0218) and Ştefan with Ş (U+015E). Check `interpreters` before you add someone.

The direction marks U+200E, U+200F and U+061C, which often come with pasted Arabic or Hebrew, are left out of any name that's typed, even a room's. So they're neither compared nor printed. A name with nothing but spaces and invisible characters is blank, and is refused with exit code 2. So is one with any other control character, including a direction override, embedding or isolate, though tabs and line breaks at its ends are trimmed like spaces.

## Ledgers from earlier builds
A ledger from before `away` opens with nobody away. But once `away`, `back` or `replace` has saved a change, those earlier builds report it as damaged. So do builds from before `drop`, once that has saved one.

A language that was saved with a comma can still be booked and dropped.

A ledger may also have two lookalikes side by side, such as `CR-7` and `CR–7`. They stay apart, and each is found by its own. To merge two of a language, add its speakers again with one, and drop the other.

Once a date or an interpreter has had two such spellings side by side, `cancel` and `drop` there find that name only by its own spelling, apart from case and spaces, and refuse any other. That lasts after one of the two has gone, so that repeating a command can't remove the other. Copy the spelling from `day` or `interpreters`. Everywhere else, lookalikes work.

## What's proved, and what's tested
The compiler checks a proof for every possible input, while a test tries only some. `stet prove --thorough` checks the proofs, and `stet test --thorough --scripts` runs the tests.

### Proved
The *schedule* is all that the ledger knows: the roster, the proceedings and the time away.

**Every schedule keeps these rules,** whether it was just changed or replayed.
- No interpreter is assigned to two proceedings that overlap, and everyone assigned speaks the language.
- Nobody is assigned to a proceeding that overlaps their time away.
- A proceeding of over two hours has exactly two different interpreters, and any other has one.
- When there are two, their turns alternate, cover the whole proceeding without gaps or overlaps, and last at most thirty minutes.

**A change does what it says, and no more.**
- Extending a proceeding that already has two interpreters leaves each turn's start and interpreter as they were. (One that gains its second is split into turns from its start.)
- A hand-over changes only who works the leaver's turns. No time, and nobody else's turn, moves.
- An absence hands over each of the leaver's proceedings that it overlaps, and touches no other. Any other change touches only the proceeding that it names, and a refused change touches nothing.
- `away` marks exactly the time that it's given, `back` clears exactly that, and nothing else changes who is away.
- Nobody is removed from the roster, renamed or moved on it, so a saved rotation always means the same people.
- Nobody gains a language that wasn't given to them, or loses one unless a `drop` names both them and it.
- A `drop` takes away all the languages that it names, and leaves the rest in order. The schedule refuses it just when the interpreter lacks one of them, would have none left, or is assigned to a proceeding in one of them.
- If a `cancel`, or a `drop` for the same person, is repeated straight away, it's refused, however the proceeding or the languages were spelled.

**The team for a booking or an extension is chosen fairly.**
- The interpreters who were asked for are on it, in that order, and an extension keeps those that it had.
- Any others are the free speakers with the least work on that date, and a tie goes to whoever was added first.
- If such a team is free, one is found and the schedule accepts it. That's provided that a booking's name is unused, or that an extension gives a booked proceeding a later end.

**A substitute is chosen fairly too.**
- They speak the language, aren't on the team, and are neither booked nor away at any time in the proceeding.
- Unless they were asked for, they have the least work on that date, counting the earlier hand-overs, and a tie goes to whoever was added first. An absence's hand-overs go in order of date and start.
- Choosing only fails where nobody could stand in, and an absence's refusal then lists exactly those proceedings. The schedule accepts the substitutes that are chosen.

**What was asked for is what gets saved and replayed.**
- A command saves at most one change, which has the dates, name, times, room, languages and interpreters that were asked for. The rest of its team, and any substitutes, are chosen as above. An absence and all its hand-overs are one change, in one record, and so are all the languages of a `drop`.
- A change never adds a new spelling of an interpreter or a language that's on the roster, or of a proceeding that's booked on that date.
- A dry run, `day`, `interpreters` and a command that exits with 1 or 2 save no change. Any other command only prints its result once the log has accepted its record.
- After a change is saved, the schedule is the one from before, with that change and nothing else. Replaying all the same records gives exactly that schedule.
- A failed save is only reported as not saved if the log says that it's sure of that.

### Where the proofs stop
- **They stop at the files.** It's only tested that a command gets back every saved record when it opens the ledger, even after a crash. So is reading what an earlier build wrote.
- **They stop at names.** Which spellings mean the same person, language or proceeding is only tested. The proofs take each entry on the roster for a different person. So someone who was added as both José and Jose can be booked twice at once, or as their own partner.
- **They stop at the command's two ends.** They begin once the command line has been read, and don't cover the printed text. It's only tested that a command goes on to save a change that the schedule would accept.

### Only tested
- After a crash, the files give the rotations and substitutes that were printed. An absence has all its hand-overs or none, and a `drop` all its languages or none. Simulations kill each command, cut the power and fail the disk at its file operations, and run commands at once.
- A ledger from an earlier build gives the sheets that were printed then. The folder test/kept has four of them.
- Fair commands succeed, and print what a slow model says that they should. That includes dry runs and one person's sheet.
- The refusal says "away" when someone who is away was asked for.
- A refused `drop` gives the right reason, and a language that nobody has any more is spelled afresh.
- `cancel` and `drop` need the exact spelling just where there have been two, and go on needing it after other changes.
- Spellings match, and characters are refused or left out, as this page says. Every Unicode character is tried, and so are its other cases and forms.
- The command line is read correctly, and a language with a comma is refused.
- A command stays quick with 30,000 `away`s and `back`s, in twelve mixes. Memory was only measured by hand.
- Damage is reported. A bit is flipped in each byte of a log's records in turn, and the ledger has to be refused or give the same sheets.
- The examples on this page run in order, and print what's shown.

### Checked at run time
Each record is checked against its checksum and the rules whenever it's replayed. One that can't be decoded, or that breaks a rule, stops the ledger from opening.

## The code
- src/rules has the rules, and does no input or output. Start at schedule.stet, which has the schedule and the changes that can be made to it, and whose parts are in schedule/. staffing.stet and substitutes.stet choose the interpreters, and resolve.stet finds what a typed name means.
- src/engine has the log, its replay, and the `Booking` that must be committed or canceled before a day can be printed.
- src/command reads the command line, carries it out in actions.stet, and words the output.
- A module's tests are beside it. Those in src/end_to_end run the whole program on a simulated machine, and the scripts in test/ run the built one.

NOTES.md has the rules that must always hold, and the smaller ones that this page leaves out.
