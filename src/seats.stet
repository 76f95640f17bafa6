// Live seat counts, as server-sent events.
import json
import sse
import server/http { Request, SignedIn }
import server/rules
import server/updates
import server/verbs { Verbs }
import ./access
import ./state { database }
import ./views { SeatCount }

pub fn add_routes(edit router: http.Router<Text>) { router.stream("GET /routes/:id/seats", watch) }

// Sends the count at once, and again whenever it changes. The stream ends when the caller has
// nothing more to do with the car.
fn watch(caller: SignedIn<Text>, edit out: http.Stream, request: Request, id: Str) {
  nothing_sent: SeatCount? = none
  updates.stream(
    request,
    rules.caller(caller),
    updates.Options { final_event: sse.Event { name: "ended", data: "\{}" } },
    edit out,
    nothing_sent,
    () => (database.state(), database.members()),
    (state, last_sent, events) => {
      count = access.seat_count(state, caller.id, id)
      if last_sent != count {
        events.push(sse.Event { name: "seats", data: json.encode(count) })
      }

      last_sent = count
      :wait
    },
  )
}
