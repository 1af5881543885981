// Proves that the host's query and the call that finalizes agree. Nothing calls this code.
import calls { Seen }
import server/backend { User }
import ./dinners
import ./finalizing
import ./state { State }

// The host looks at an open dinner, and sends back the revision that they were shown. That's
// refused just if they were shown an obstacle, and otherwise the final order is the one that they
// saw.
pub fn is_what_becomes_final(user: User, edit db: State, id: Text) -> Bool fails nothing {
  claim result

  shown = dinners.one(user, db, id) catch _ { return true }
  details = shown.for_host else return true
  if shown.overview.is_final { return true }

  finalizing.finalize(user, edit db, id, Seen.of(details.revision)) catch _ {
    return not shown.obstacles.is_empty()
  }

  final = dinners.one(user, db, id) catch _ { return false }
  shown.obstacles.is_empty() and final.overview.is_final and final.order == shown.order
}
