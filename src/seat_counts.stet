// Live seat counts. A client listens for changes, and reads the count again at each one.
import error
import server/http { Request, SignedIn }
import server/updates
import server/verbs { Verbs }
import ./access
import ./state { database }
import ./views { SeatCount }

pub fn add_routes(edit router: http.Router<Text>) {
  router.read("GET /routes/:id/seats", show)
  router.stream("GET /routes/:id/seats/changes", watch)
}

fn show(caller: SignedIn<Text>, id: Str) -> SeatCount {
  error.found(access.seats(database.state(), caller.id, id)).count
}

// Sends an event at once, and again whenever a rider joins or leaves or the total changes. The
// stream ends when the caller has nothing more to do with the car.
fn watch(caller: SignedIn<Text>, edit out: http.Stream, request: Request, id: Str) {
  _ = show(caller, id)  // So a stranger gets 404, as elsewhere.
  updates.notify_on_change(request, caller.id, edit out, () => {
    access.seats(database.state(), caller.id, id)?.changes
  })
}
