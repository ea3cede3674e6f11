# Notes

## Rules that must always hold
1. No interpreter is in two proceedings at once. Both members of a team are taken for the whole proceeding, and not only for their own turns.
2. Nobody is assigned to a proceeding that overlaps their time away, even if only in their partner's turn.
3. Everyone who is assigned speaks the proceeding's language.
4. A proceeding of over two hours has exactly two different interpreters. Their turns alternate, cover the whole proceeding without gaps or overlaps, and none runs past thirty minutes.
5. A change alters no rotation but that of its own proceeding, or those that an absence hands over. A hand-over changes only who works the leaver's turns, so no time and nobody else's turn moves. A refused change alters nothing.
6. A place on the roster always means the same person, since rotations name people by their places.
7. Nobody loses a language unless a `drop` names both them and it.
8. Repeating a `cancel` or a `drop` never removes a second thing.
9. After a crash, the ledger gives exactly the rotations and substitutes that were printed. A change is there whole or not at all, so an absence has all of its hand-overs, and a `drop` has taken all of its languages.
10. A ledger that an earlier build wrote opens with the same people, languages, time away and rotations.

## Other rules
### Staffing
- Someone's work on a date is the minutes of the proceedings that they're assigned to. Time away doesn't count as work.
- The first interpreter who is chosen takes the first turn.
- Other proceedings are never restaffed to make room, so a request is refused if too few speakers are free as things stand.
- An extension is refused if a member of the team is booked elsewhere or away in the added time. The coordinator has to replace them first.
- If someone who is named for a proceeding, or kept by an extension, is away, the refusal says so ahead of anyone's other booking or missing language.
- A room is only a label, so two proceedings may share one. That's how a hearing in two languages is booked.

### Time
- The ledger is a plan, and never reads the clock. So a late partner or substitute is laid out from the proceeding's start, and has to be free from then.
- A proceeding lies within one date, and so do an absence's hours. Times are those on the courthouse's clock, with no allowance for a change to daylight saving time.
- No break is needed between proceedings, or next to an absence.
- Absences add up, and `back` is accepted whether or not the interpreter was away.

### Names and languages
- A name identifies a person, so two people who share one are taken for one.
- A language that's given twice in one command counts once.
- Once nobody has a language, the next `add` of it sets its spelling afresh.
- A refused `drop` gives the first of these reasons: the first language given that they don't have, that they'd have none left, or all their proceedings in those languages, by date and start.
- Where a ledger has two spellings of a name, a third finds the first of them, unless README.md says that it's refused. But `drop` prefers the interpreter's own.
- `drop` doesn't take a lookalike when someone else has the very spelling that was typed. If Juan has only `K’iche’` and Rosa has `K'iche'`, then `drop Juan "K'iche'"` is refused.

### The command line
- An option can't be given twice, except for `book`'s `--interpreter`.
