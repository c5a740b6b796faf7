// Limits on what's stored, which are meant to be well above what a family needs.
import error
import server/db { Tx }
import server/row
import ./access { Cousin }

const max_scans_per_cousin = 20_000

// Call this after adding a scan. Its failure rolls that back.
pub fn check_cousin(edit tx: Tx, cousin: Cousin) {
  scans = row.required(tx.one<Int>("select count(*) from {access.own_scans(cousin)}"))
  if scans > max_scans_per_cousin {
    fail error.conflict("a cousin may enter at most 20,000 scans", code: "over_quota")
  }
}
