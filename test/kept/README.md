# Ledgers kept from earlier builds
Each folder has a ledger that the build of that date wrote, with two transcripts from the same build. changes.txt shows how the ledger was made, and sheets.txt what was printed from it. The tests in src/end_to_end/kept_ledgers.tests open the ledger with today's code, and compare its sheets with those.

Never write these files again with a later build. If a test of them fails, a court's real ledger would be misread too. When the saved types change, add a folder beside the others, and a row for it in that file's `Kept` table.
