# Reviews

## 2027-01-07, of commit 0ea8ef9
I found one bug. It only affects a ledger that began before lookalike spellings were matched.

### Bug: a repeated `cancel` or `drop` removes a second thing
It needs an earlier ledger with two spellings of one name, which NOTES.md allows for. In these examples, `old` is the build of commit 9decf4c, and `dayledger` is today's.

**`cancel`.** The second name has an en dash.

    old add Ana Spanish
    old add Ben Korean
    old book 2027-01-11 CR-7 --from 09:00 --to 10:00 --language Spanish --room 1
    old book 2027-01-11 CR–7 --from 09:00 --to 10:00 --language Korean --room 1
    dayledger cancel 2027-01-11 CR–7
    dayledger cancel 2027-01-11 CR–7

- **The right answer:** the repeat changes nothing, and Ana keeps the Spanish hearing. README.md says that after a crash, repeating the command that was cut off "never does its work twice". NOTES.md says that two such spellings "stay apart, and each is found by its own".
- **What it did:** the repeat exited with 0, and printed `Canceled CR-7 (Spanish, room 1) on 2027-01-11, 09:00-10:00, which frees Ana`. Then `day` printed `Nothing is booked on 2027-01-11`.

**`drop`.** This follows NOTES.md's advice for merging two spellings of a language.

    old add Juan Spanish "K’iche’"
    old add Rosa "K'iche'"
    dayledger add Juan "K'iche'"
    dayledger drop Juan "K’iche’"
    dayledger drop Juan "K’iche’"

- **The right answer:** the repeat changes nothing, and leaves `Juan: Spanish, K'iche'`, for the same reasons.
- **What it did:** the repeat exited with 0, and printed `Juan: Spanish`. Juan lost the spelling that he was meant to keep.

I also saw both after a real kill, where the first run had saved its change and printed nothing. The repeat's line is then the only one that the coordinator sees, and it's easily taken for the one that they asked for.

### For the owner to decide
I saw each of these. None is counted as a bug.
1. **A lapsed certificate can't be dropped once it has been used.** Book Ana for French on 2020-03-02. Then `drop Ana French` is refused, and the ledger goes on choosing her for French in 2027. If she's the only speaker, `replace` is refused too, so the only way through is to cancel the record of that hearing. The ticket gives a lapsed certificate as a reason for `drop`. This is the open question in NOTES.md.
2. **One person can be both members of a team.** After `add "José Ruiz" Spanish` and `add "Jose Ruiz" Spanish`, a three-hour booking gave them alternate turns, with no warning. So did `add Dee Park Korean`, without its quotes, followed by `add "Dee Park" Korean`. The cure is to mark one of them away for good.
3. **An `away` that's repeated after a crash doesn't show its hand-overs.** If the first run was killed between saving and printing, the repeat prints only `Ana is away …`, as if she'd had no work. Ben has her hearing, and only `day` says so, one date at a time.
4. **A log that was cut short between two records opens with no warning.** With the last booking cut off, Ana was booked again for the same hour. README.md states this limit, and an earlier ticket accepted it.
5. **A name with a left-to-right or right-to-left mark is refused,** with exit code 2 and "can't be blank, or have control characters". A pasted Arabic or Hebrew name may have one, and it can't be seen. NOTES.md says that invisible characters don't matter.
6. **Many `back`s slow every command.** Say that freelancers are away for good, and marked back for each date that they work. With 250,000 proceedings, `day` took 1.6 s after 30,000 `back`s for 12 people, and 9 s after 250,000 for 100. With 30,000 plain absences it took under a second, as README.md says.

### What else I tried, and found right
- **The rules.** 18,000 random commands of every kind agreed with a separate model, in exit codes and printed text. For a dry run I only checked that it saved nothing and said so. They had times at the edges of each rule, a year's end, and respelled names.
- **The command line.** Repeated and misplaced options, the first and last dates, odd folder names, a name of 130,000 characters, and 3,000 languages.
- **Crashes and races.** About 2,700 kills of `add` and `drop`, four at a time, lost no printed change and left no `drop` half done. I also ran 200 commands at once, started a ledger from six at once, and held the lock for over a minute.
- **The files.** I flipped every bit of a log's records, and cut it at every length, where the only silent loss was item 4. I removed or emptied each file, reached the ledger through links, put one ledger inside another, and moved, removed or overwrote one during a command. I also closed the output, and piped the program into itself.
- **Not tried:** a real power cut or a full disk.
