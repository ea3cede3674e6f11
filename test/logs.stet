// Helpers for the scripts that need a long log. Making one by running a command for each change
// would take hours.
import bytes
import rules/name { Name }
import rules/schedule { Change }
import server/wal

pub fn named(text: Str) -> Name { Name.of(text) else panic("the name is valid") }

// Starts a ledger in data/. A checkpoint holds ordinary records, and is synced only once.
pub fn write_log(changes: [Change]) {
  var log = wal.open_blocking("data", "assignments", _ => true)
  log.set_checkpoint_size(1)
  log.append(bytes.encode(changes[0]))
  log.checkpoint_if_due(put => {
    for change in changes { put(bytes.encode(change)) }
  })
}
