# Notes

## Open questions about the spec
- **Should a log that was cut short be refused?** A crash never loses a saved change, but a backup whose copy didn't finish can. It opens with no error, and perhaps no warning, so an interpreter can be booked again over a sheet that was handed out. Catching that takes a second file that counts the changes, without which the ledger wouldn't open. We haven't added one.
- **How is a mistake on the roster put right?** Nobody can be removed or renamed, or lose a language. So someone who has left still gets work, and so does the "Dee" that `add Dee Park Korean` makes without its quotes. Until there's a command for it, name the interpreters with `--interpreter`.
- **Is a name enough to tell interpreters apart?** We assume so. Two people who share a name are taken for one, with the languages of both. One person who is added as both José and Jose, or with a Latin A and a Cyrillic А, is taken for two, and could be both members of a team. A staff number would settle both.
- **What if a hearing is extended past two hours after it has begun?** The spec wants turns of at most thirty minutes over the whole proceeding. So the rotation is laid out again from the start, and the partner has to be free from the start, even if that time has passed. The new sheet then shows the partner on turns that the first interpreter worked alone. The ledger never reads the clock.
- **May a proceeding run past midnight?** We assume not. It lies within one date and ends by 24:00, and a trial is booked a day at a time. Times are those on the courthouse's clock, with no allowance for a change to daylight saving time.
- **Does an interpreter need time between proceedings?** We assume not. One may start at the minute that another ends, in any room.
- **May a proceeding of two hours or less have a team?** We assume not. It gets one interpreter, who works all of it.

## Rules that must always hold
1. No interpreter is in two proceedings at once. Both members of a team are taken for the whole proceeding, and not only for their own turns.
2. Everyone who is assigned speaks the proceeding's language.
3. A proceeding of over two hours has exactly two different interpreters.
4. A team's turns alternate, cover the whole proceeding without gaps or overlaps, and none runs past thirty minutes.
5. After a crash, the ledger gives exactly the rotations that were printed, and a change is there whole or not at all.
6. A change to one proceeding never alters another's rotation, and a refused change alters nothing.
7. A place on the roster always means the same person, since rotations name people by their places.
8. A ledger that an earlier build wrote gives the same rotations in a later one.

## Other rules
- Unless interpreters are asked for by name, the work goes to the free speakers with the fewest minutes booked on that date. A tie goes to whoever was added first. The first one chosen takes the first turn.
- Other proceedings are never restaffed to make room, so a request is refused if too few speakers are free as things stand.
- An extension keeps the team. If a member is booked elsewhere in the added time, it's refused, and the coordinator has to cancel one of the two and book it again.
- The name of an interpreter, a language or a proceeding is the same whatever its invisible characters, its kind of dash or apostrophe, or its letters' width. Turkish ı and İ count as i. Accents do make a different name. A name is printed as it was first spelled.
- If an earlier ledger already has two such spellings, they stay apart, and each is found by its own. For a language, add its speakers again with one of the two.
- A room is only a label, so two proceedings may share one. That's how a hearing in two languages is booked.
- An option can't be given twice, except for `book`'s `--interpreter`.
