# Notes

## Open questions about the spec
- **Should `drop` take a lookalike when someone else has the very spelling that was typed?** Say that Juan has only `K’iche’`, and Rosa has `K'iche'`. Lookalikes are to work for someone who never had both, but each of a ledger's two spellings is to be found by its own. So `drop Juan "K'iche'"` is refused, which loses nothing.

## Rules that must always hold
1. No interpreter is in two proceedings at once. Both members of a team are taken for the whole proceeding, and not only for their own turns.
2. Everyone who is assigned speaks the proceeding's language.
3. A proceeding of over two hours has exactly two different interpreters.
4. A team's turns alternate, cover the whole proceeding without gaps or overlaps, and none runs past thirty minutes.
5. After a crash, the ledger gives exactly the rotations that were printed, and a change is there whole or not at all.
6. A change alters no rotation but that of its own proceeding, or those that an absence hands over. A refused change alters nothing.
7. A place on the roster always means the same person, since rotations name people by their places.
8. A ledger that an earlier build wrote gives the same rotations in a later one.
9. Nobody is assigned to a proceeding that overlaps their time away, even if only in their partner's turn.
10. A hand-over changes only who works the leaver's turns. No time, and nobody else's turn, moves.
11. An absence and all its hand-overs survive a crash together or not at all, with the very substitutes that were printed.
12. Nobody loses a language unless a `drop` names both them and it.
13. After a crash, a `drop` has taken away all of its languages or none.
14. Repeating a `cancel` or a `drop` never removes a second thing.
15. Every existing ledger opens with the same people, languages, time away and rotations.

## Other rules
- Unless interpreters are asked for by name, the work goes to the free speakers with the fewest minutes booked on that date. A tie goes to whoever was added first. The first one chosen takes the first turn.
- Other proceedings are never restaffed to make room, so a request is refused if too few speakers are free as things stand.
- An extension keeps the team. If a member is booked elsewhere or away in the added time, it's refused, and the coordinator has to replace them first.
- A substitute is a speaker who isn't on the team, and is neither booked nor away at any time in the proceeding. Unless one is named, it's whoever has the fewest minutes booked on that date, counting earlier hand-overs but not absences. A tie goes to whoever was added first.
- An absence hands over its proceedings in order of date and start. If any has no substitute, the absence is refused, and the refusal names each of those.
- Absences add up. `back` clears exactly the time that it's given, whether or not they were away, and returns no work.
- If someone who is named for a proceeding, or kept by an extension, is away, the refusal says so ahead of anyone's other booking or missing language.
- The ledger is a plan, and never reads the clock. So a late partner or substitute is laid out from the proceeding's start, and has to be free from then.
- A proceeding lies within one date, and so do an absence's hours. Times are those on the courthouse's clock, with no allowance for a change to daylight saving time.
- No break is needed between proceedings, or next to an absence.
- A proceeding of two hours or less has one interpreter, who works all of it.
- Nobody is removed from the roster or renamed. Someone who has left is marked away for good.
- A `drop` leaves the order of their other languages, their place on the roster and their time away as they were. A language that's given twice counts once, and one that's added back comes last.
- A refused `drop` gives the first of these reasons: the first language given that they don't have, that they'd have none left, or all their proceedings in those languages, by date and start.
- A name identifies a person, so two people who share one are taken for one.
- Once nobody has a language, the next `add` of it sets its spelling afresh.
- Where a ledger has two spellings of a name, a third finds the first of them, unless README.md says that it's refused. But `drop` prefers the interpreter's own.
- A room is only a label, so two proceedings may share one. That's how a hearing in two languages is booked.
- An option can't be given twice, except for `book`'s `--interpreter`.
