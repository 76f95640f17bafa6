# Carpool

An HTTP service that pairs an employer's staff who need a ride with colleagues who drive their way.
A driver posts a route, and a rider asks for a ride. The service proposes it to the car whose route
it lengthens least, and the driver accepts or refuses. Both are told by mail, and can watch the
car's seats fill. NOTES.md has the open questions and the finer rules.

## Running it

    stet build
    SMTP=log MAIL_FROM=carpool@example.com STAFF_DOMAINS=example.com tmp/main

| Setting | Meaning |
|-|-|
| `STAFF_DOMAINS` | The mail domains that may join, with commas between them. Required |
| `SMTP` | The mail relay's HOST:PORT, or `log` to print mail in the log instead. Required |
| `MAIL_FROM` | The address that mail comes from. Required |
| `HOST`, `PORT` | Where it listens, which is 127.0.0.1:8080 by default |
| `HOSTS` | The names that it answers to, once it's deployed |
| `DATA` | The folder for its data, which is data/ by default |

Join with the code that's mailed to you, which gives you a token. Do that for Dan and for Ann:

    curl 127.0.0.1:8080/codes --json '{"email": "dan@example.com"}'
    curl 127.0.0.1:8080/join --json '{"email": "dan@example.com", "password": "a long password", "code": "CODE"}'

Dan posts a route, Ann asks for a ride, and Dan accepts it. ROUTE and RIDE are the ids that come back:

    curl 127.0.0.1:8080/routes -H 'Authorization: Bearer DANS_TOKEN' --json '{
      "waypoints": [{"lat": 51.75, "lon": -1.26}, {"lat": 51.57, "lon": -1.31}],
      "window": {"earliest": "2035-03-05T07:30:00Z", "latest": "2035-03-05T08:00:00Z"},
      "seats": 3, "max_detour_m": 5000}'
    curl 127.0.0.1:8080/rides -H 'Authorization: Bearer ANNS_TOKEN' --json '{
      "pickup": {"lat": 51.67, "lon": -1.24}, "drop_off": {"lat": 51.57, "lon": -1.31},
      "window": {"earliest": "2035-03-05T07:00:00Z", "latest": "2035-03-05T07:45:00Z"}}'
    curl -X POST 127.0.0.1:8080/routes/ROUTE/proposals/RIDE/accept -H 'Authorization: Bearer DANS_TOKEN'
    curl 127.0.0.1:8080/routes/ROUTE/seats -H 'Authorization: Bearer ANNS_TOKEN'
    curl -N 127.0.0.1:8080/routes/ROUTE/seats/changes -H 'Authorization: Bearer ANNS_TOKEN'

## Requests

| Request | What it does |
|-|-|
| `POST /codes`, `POST /join` | Mails a code to `email`, and joins with `email`, `password` and `code` |
| `POST /login`, `POST /logout` | Starts a session with `email` and `password`, and ends one |
| `POST /forgot`, `POST /reset` | Mails a code to `email`, and sets a new `password` with that `code` |
| `DELETE /me` | Deletes the account and its trips. Ten minutes after logging in, it takes the `password` |
| `POST /routes` | Posts a route |
| `GET /routes`, `GET /routes/:id` | The driver's routes, with their stops, detour, riders and proposals |
| `POST /routes/:id/proposals/:ride/accept`, `…/refuse` | The driver's answer |
| `DELETE /routes/:id` | Withdraws a route |
| `POST /rides` | Asks for a ride |
| `GET /rides`, `GET /rides/:id` | The rider's rides, each `searching`, `waiting`, `proposed`, `confirmed`, `departed` or `expired` |
| `POST /rides/:id/proposals/:route/refuse` | The rider turns a proposed car down |
| `DELETE /rides/:id` | Cancels a ride, and leaves its car |
| `GET /routes/:id/seats` | A car's `total`, `taken` and `free` seats |
| `GET /routes/:id/seats/changes` | Server-sent events: `changed` comes at once and whenever a rider joins or leaves, to say that the seats should be read again |
| `GET /healthz` | Whether the server is ready |

A refusal has a code and a sentence, as in `{"error": "same_trip", "message": "…"}`. A write that
repeats an `Idempotency-Key` header gets its first reply.

## What's proved, checked and tested

**Proved,** taking the store's library on trust:
- A car's detour is its length with its riders' stops minus its length without them, and is never
  over the driver's limit. A rider's leaving never makes it longer.
- A car never has more riders than the seats that were offered.
- Each rider in a car is picked up once, and later dropped off once. The driver's waypoints keep
  their order.
- A car's departure window lies within the driver's window and each of its riders'.
- A new rider's stops go where they add the least distance, between the route's ends and with the
  other stops left in order. A car is found not to fit a ride only if it's full, has no time left that
  suits, or would go over its limit.
- A search proposes a ride to the car that it lengthens least, of those that it fits and whose
  driver may be asked. A tie goes to the departure window that ends first, and then to the lower id.
  The ride is left waiting only if there's no such car.
- When a car is offered to waiting rides, it's proposed only those that it could take, no more than
  it has room for, and none ahead of one with a lower id.
- No ride is ever in two cars, and one whose car has set off never looks for another. These rest on
  a check, at every call, that a ride still needs a car when one is sought for it or offered it.
- A ride is seated only by the driver that it was proposed to.
- Nobody has two trips whose windows overlap, and a car's stops are the ones that its rides asked
  for. So nobody is in two cars that may set off at the same moment, as a rider or a driver.
- No reply about a route, a ride or seats, no refusal of such a read and no mail about a trip depends
  on a place that its reader may not see.

**Checked at every change,** which isn't saved if it fails:
- Only its owner adds a trip, or removes one that's still to come.
- A ride is never proposed again to a driver who refused it, or whom its rider refused.

**Only tested:** finding cars for waiting rides (against a slow model),
turning latitudes and longitudes into meters, confirming addresses, who sees what, the replies, the
mail, the live counts and recovery from crashes.
