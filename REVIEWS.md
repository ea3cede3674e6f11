# Reviews

## 2027-01-07, of commit 0ea8ef9
I found one bug. It only affects a ledger that began before lookalike spellings were matched.

### Bug: a repeated `cancel` or `drop` removes a second thing
It needs an earlier ledger with two spellings of one name, which NOTES.md allows for. In these examples, `old` is the build of commit 9decf4c, and `dayledger` is today's.

**`cancel`.** The second name has an en dash.

    old add Ana Spanish
    old add Ben Korean
    old book 2027-01-11 CR-7 --from 09:00 --to 10:00 --language Spanish --room 1
    old book 2027-01-11 CR–7 --from 09:00 --to 10:00 --language Korean --room 1
    dayledger cancel 2027-01-11 CR–7
    dayledger cancel 2027-01-11 CR–7

- **The right answer:** the repeat changes nothing, and Ana keeps the Spanish hearing. README.md says that after a crash, repeating the command that was cut off "never does its work twice". NOTES.md says that two such spellings "stay apart, and each is found by its own".
- **What it did:** the repeat exited with 0, and printed `Canceled CR-7 (Spanish, room 1) on 2027-01-11, 09:00-10:00, which frees Ana`. Then `day` printed `Nothing is booked on 2027-01-11`.

**`drop`.** This follows NOTES.md's advice for merging two spellings of a language.

    old add Juan Spanish "K’iche’"
    old add Rosa "K'iche'"
    dayledger add Juan "K'iche'"
    dayledger drop Juan "K’iche’"
    dayledger drop Juan "K’iche’"

- **The right answer:** the repeat changes nothing, and leaves `Juan: Spanish, K'iche'`, for the same reasons.
- **What it did:** the repeat exited with 0, and printed `Juan: Spanish`. Juan lost the spelling that he was meant to keep.

I also saw both after a real kill, where the first run had saved its change and printed nothing. The repeat's line is then the only one that the coordinator sees, and it's easily taken for the one that they asked for.

### For the owner to decide
I saw each of these. None is counted as a bug.
1. **A lapsed certificate can't be dropped once it has been used.** Book Ana for French on 2020-03-02. Then `drop Ana French` is refused, and the ledger goes on choosing her for French in 2027. If she's the only speaker, `replace` is refused too, so the only way through is to cancel the record of that hearing. The ticket gives a lapsed certificate as a reason for `drop`. This is the open question in NOTES.md.
2. **One person can be both members of a team.** After `add "José Ruiz" Spanish` and `add "Jose Ruiz" Spanish`, a three-hour booking gave them alternate turns, with no warning. So did `add Dee Park Korean`, without its quotes, followed by `add "Dee Park" Korean`. The cure is to mark one of them away for good.
3. **An `away` that's repeated after a crash doesn't show its hand-overs.** If the first run was killed between saving and printing, the repeat prints only `Ana is away …`, as if she'd had no work. Ben has her hearing, and only `day` says so, one date at a time.
4. **A log that was cut short between two records opens with no warning.** With the last booking cut off, Ana was booked again for the same hour. README.md states this limit, and an earlier ticket accepted it.
5. **A name with a left-to-right or right-to-left mark is refused,** with exit code 2 and "can't be blank, or have control characters". A pasted Arabic or Hebrew name may have one, and it can't be seen. NOTES.md says that invisible characters don't matter.
6. **Many `back`s slow every command.** Say that freelancers are away for good, and marked back for each date that they work. With 250,000 proceedings, `day` took 1.6 s after 30,000 `back`s for 12 people, and 9 s after 250,000 for 100. With 30,000 plain absences it took under a second, as README.md says.

### What else I tried, and found right
- **The rules.** 18,000 random commands of every kind agreed with a separate model, in exit codes and printed text. For a dry run I only checked that it saved nothing and said so. They had times at the edges of each rule, a year's end, and respelled names.
- **The command line.** Repeated and misplaced options, the first and last dates, odd folder names, a name of 130,000 characters, and 3,000 languages.
- **Crashes and races.** About 2,700 kills of `add` and `drop`, four at a time, lost no printed change and left no `drop` half done. I also ran 200 commands at once, started a ledger from six at once, and held the lock for over a minute.
- **The files.** I flipped every bit of a log's records, and cut it at every length, where the only silent loss was item 4. I removed or emptied each file, reached the ledger through links, put one ledger inside another, and moved, removed or overwrote one during a command. I also closed the output, and piped the program into itself.
- **Not tried:** a real power cut or a full disk.

## 2027-01-07, second review, of commit f688b8f
I looked where the first review didn't, and found two bugs. The code hasn't changed since then, so its bug is still open too.

### Bug 1: marking someone away for good again and again makes every command take minutes
A freelancer is kept away for good, and is marked back for each engagement. When it ends early, they're marked away for good again. Each round is a week later than the one before.

    dayledger add Ana Spanish
    dayledger away Ana 2027-01-11 --for-good
    # One round:
    dayledger back Ana 2027-01-11 --until 2027-01-15
    dayledger book 2027-01-11 CR-1 --from 09:00 --to 10:00 --language Spanish --room 1
    dayledger away Ana 2027-01-14 --for-good

- **The right answer:** `day` takes a second at most. README.md says "With 250,000 proceedings and 30,000 absences, a command takes about a second at most, and about 100 MB of memory". The last column below has the same rounds with an `--until` in place of that `--for-good`, which leaves everyone away at just the same times.
- **What it did:** twice the rounds took about eight times as long.

| People | Rounds each | Absences and proceedings, of each about | `day` | With `--until` |
|-|-|-|-|-|
| 1 | 520 (ten years) | 520 | 0.3 s | 0.02 s |
| 1 | 2,000 | 2,000 | 28 s, 129 MB | 0.08 s |
| 20 | 520 | 10,400 | 9 s, 97 MB | 0.1 s |
| 50 | 520 | 26,000 | 23 s, 229 MB | 0.4 s |
| 30 | 1,000 | 30,000 | 2 minutes, 515 MB | 0.6 s |

On the last ledger, an `add` that was started during a `day` gave up after a minute, with "another run is using the ledger". I made the first row with the commands above. For the others I wrote the same records directly, as test/large.stet does. This is much steeper than item 6 of the first review, where 30,000 `back`s took 1.6 s.

### Bug 2: some apostrophes still put one person, or one language, on the roster twice
The first name has U+02BF, which is usual in Arabic names that are written in Latin letters. The first language has U+A78C, the saltillo of Mexico's indigenous languages.

    dayledger add "Saʿid" Arabic
    dayledger add "Sa'id" Arabic
    dayledger book 2027-01-11 CR-1 --from 09:00 --to 12:00 --language Arabic --room 1

    dayledger add Ana "Meꞌphaa"
    dayledger add Ben "Me'phaa"
    dayledger book 2027-01-11 CR-2 --from 09:00 --to 12:00 --language "Me'phaa" --room 2

- **The right answer:** CR-1 is refused, since Saʿid is one person, and CR-2 goes to Ana and Ben. README.md and NOTES.md both say that the kind of apostrophe doesn't matter in any name. Unicode files these two as letters, but so it does ʻ and ʼ, which the ledger already matches.
- **What it did:** CR-1 was booked with no warning, with Saʿid and Sa'id taking turns. CR-2 was refused, with "needs 2 interpreters for Me'phaa, and 1 can be there for all of it".

U+02BE (ʾ), U+02BD, the Armenian apostrophe U+055A and the Hebrew geresh U+05F3 also make a second person. With the geresh, I booked one person for two hearings at the same hour. Such pairs can be made with today's build, so once they match, the first review's bug could reach those ledgers too.

### For the owner to decide
I saw each of these. None is counted as a bug.
1. **A nearly full disk can stop `day`, though nothing crashed.** After 17 of 280 ordinary bookings, the next command copied the whole log. With no room for that copy, `day` exited with 3 and "the disk has no room to recover from a crash", until there was room. Nothing was lost. README.md doesn't say that the disk needs room for a second log.
2. **Other lookalikes make a second person.** Romanian Ș and Ş do, as do Persian ی and Arabic ي, and a name that was pasted with U+FFFC or U+2800, which often show as nothing.
3. **Commas between languages are taken as part of them.** `add Dee "Spanish, French"` prints `Dee: Spanish, French`, just as if Dee had both. It's one language, which is neither.
4. **One refusal misleads.** If Ben is already the partner, `extend … --to 13:00 --partner Ben` says "Ben can't be both members of a team".

### What else I tried, and found right
- **A failing or full disk.** In 8,752 runs of `add`, `day` and `away`, I made each file call fail in turn, once or from then on, or sent a signal at it. The ledger was new, sound, torn, or just after one or two kills. No printed change was lost, none was half done, no failure wrongly said that nothing was saved, and the next command always worked.
- **Damage by the block.** I zeroed, filled, removed, doubled and swapped blocks of a log, overwrote up to 600 KB of a 1 MB one, removed whole records, flipped the header's bits and changed the line endings. Each was refused or gave the same sheets, except for damage to the log's last sector, which lost its records with a warning, as README.md allows. Someone else's file called assignments.0 was left alone.
- **Earlier builds.** Those from before `away` and before `drop` refuse a newer ledger and don't harm it, even after a kill.
- **Long output.** Refusals that name 5,000 and 10,000 proceedings came out whole. A slow reader got all of the first, and all of 5,000 hand-overs.
- **The command line.** A forgotten value before `--dry-run`, pasted dashes in options, other ways of writing a date, and a folder whose name isn't UTF-8.
- **Not tried:** a real power cut. The disk's failures were injected with strace, and no disk was really filled.
