// An edit names the revision that it was made from, so that it can't undo another member's unseen.
import error

// Returns the revision to save. For something new, both `stored` and `sent` are none.
pub fn next(stored: Int?, sent: Int?) -> Int {
  if sent != stored {
    fail error.conflict("Send the current revision, or none for a new name.", code: "out_of_date")
  }

  (stored else 0) + 1
}
