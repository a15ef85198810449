// Clears up after earlier releases, when the server starts.
import server/rules
import ./access
import ./state { database }

// Erases the hashes of reports that earlier releases kept under idempotency keys.
pub fn erase_idempotency_keys() {
  var found_any = false
  for name in database.state().devices.all().keys() {
    id = access.caller_id_of(name)
    while database.change(rules.no_caller(), (_, tx) => tx.remove_idempotency_keys(id)) {
      found_any = true
    }
  }

  if found_any { database.erase_removed_data() }
}
