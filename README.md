# Carpool

This is an HTTP service that pairs an employer's staff who need a ride with colleagues who drive their
way. Everyone joins by confirming their work email address. A driver posts a route, with their free
seats and the longest detour that they'll accept, and a rider asks for a ride. The service proposes the
ride to the car whose route it lengthens least, and the driver accepts or refuses. Both are told by
mail, and can watch the car's seats fill. A trip that repeats each week can be posted once, as a
commute, and a driver can keep its rider as a regular. NOTES.md has the finer rules.

**Riders should name a public meeting point as their pickup, and not their home.** Any colleague can
post a route, and each driver who is asked is shown the pickup. Someone who knows a car's route and
limit can also work it out to about a meter, by asking for 128 rides and seeing which ones fit.

**Parting from a driver covers one commute, and ends with it.** If you delete your commute and post it
afresh, as you must to change its times, its pickup can be shown to a driver you had parted from,
whichever of you ended it.

## Trying it

Run this in bash, from the project's folder. It needs curl and jq, and port 8080 has to be free. It
starts a server with no data, which prints its mail in a log, and gets Ann a seat in Dan's car.

```bash
stet build
demo=$(mktemp -d)
DATA=$demo/data SMTP=log MAIL_FROM=carpool@example.com STAFF_DOMAINS=example.com \
  tmp/main > "$demo/log" 2>&1 &
server=$!
url=http://127.0.0.1:8080
curl -s -o /dev/null --retry 5 --retry-connrefused $url/healthz

# Asks for a code, reads it from the log, joins with it and prints the new member's token.
sign_up() {
  curl -s $url/codes --json '{"email": "'$1'"}'
  sleep 3
  code=$(grep -A1 "to \"$1\"" "$demo/log" | sed -n 's/.*this code: \(.*\)"/\1/p')
  curl -s $url/join --json '{"email": "'$1'", "password": "a long password", "code": "'$code'"}' |
    jq -r .token
}

dan="Authorization: Bearer $(sign_up dan@example.com)"
ann="Authorization: Bearer $(sign_up ann@example.com)"

# Dan posts a route, and Ann asks for a ride, which is proposed to him.
route=$(curl -s $url/routes -H "$dan" --json '{
  "waypoints": [{"lat": 51.75, "lon": -1.26}, {"lat": 51.57, "lon": -1.31}],
  "window": {"earliest": "2035-03-05T07:30:00Z", "latest": "2035-03-05T08:00:00Z"},
  "seats": 3, "max_detour_m": 5000}' | jq -r .id)
ride=$(curl -s $url/rides -H "$ann" --json '{
  "pickup": {"lat": 51.67, "lon": -1.24}, "drop_off": {"lat": 51.57, "lon": -1.31},
  "window": {"earliest": "2035-03-05T07:00:00Z", "latest": "2035-03-05T07:45:00Z"}}' | jq -r .id)

# He accepts it, and she looks at her ride.
curl -s -X POST $url/routes/$route/proposals/$ride/accept -H "$dan" | jq -c '{seats, detour_m}'
curl -s $url/rides/$ride -H "$ann" | jq -c '{status, driver: .car.driver}, .car.departure'
kill $server
```

After the build's own lines, it prints these parts of the last two replies:

```json
{"seats":{"total":3,"taken":1,"free":2},"detour_m":817}
{"status":"confirmed","driver":"dan@example.com"}
{"earliest":"2035-03-05T07:30:00.000Z","latest":"2035-03-05T07:45:00.000Z"}
```

## Running it for your staff

| Setting | Meaning |
|-|-|
| `STAFF_DOMAINS` | The mail domains that may join, with commas between them. Required |
| `SMTP` | The mail relay's HOST:PORT, or `log` to print mail in the log instead. Required |
| `MAIL_FROM` | The address that mail comes from. Required |
| `HOST`, `PORT` | Where it listens, which is 127.0.0.1:8080 by default |
| `HOSTS` | The names that it answers to, once it's deployed |
| `DATA` | The folder for its data, which is data/ by default |

**The mail relay must offer TLS,** from the start on port 465 or by STARTTLS on any other. Otherwise
no code is sent, so nobody can join, and only the log says why.

**Back up the data before you upgrade.** A new build opens an older one's data, but the older may not
start on it again.

Mail gives its times in UTC, even for a commute in another zone. The time zones are built in, so build
the server again when a country that you serve changes its clock rules.

## Commutes

A commute is posted like a route or a ride, with `weekly` in place of `window`. Its times are local:

    "weekly": {"days": ["mon", "tue"], "earliest": "07:30", "latest": "08:00", "zone": "Europe/London"}

Each day's route is made 192 hours before its window opens, and each ride 168. If a driver and a rider
have both posted one, the driver can add `?always=true` as they accept. The rider is then their regular,
whose rides are confirmed in that car whenever they fit.

## Requests

| Request | What it does |
|-|-|
| `POST /codes`, `POST /join` | Mails a code to `email`, and joins with `email`, `password` and `code` |
| `POST /login`, `POST /logout` | Starts a session with `email` and `password`, and ends one |
| `POST /forgot`, `POST /reset` | Mails a code to `email`, and sets a new `password` with that `code` |
| `DELETE /me` | Deletes the account, its commutes and its trips. Ten minutes after logging in, it takes the `password` |
| `POST /routes` | Posts a route |
| `GET /routes`, `GET /routes/:id` | The driver's routes, with their stops, detour, riders and proposals. Each proposal has an `answer_by` |
| `PATCH /routes/:id` | Changes the total of `seats`, the `max_detour_m` or both, for that day alone if it's a commute's. Less than its riders already use gets 409 `too_few_seats` or `limit_too_low` |
| `POST /routes/:id/proposals/:ride/accept`, `…/refuse` | The driver's answer. With `?always=true`, accepting makes the rider a regular, and refusing covers all of their commute's rides |
| `DELETE /routes/:id` | Withdraws a route |
| `POST /rides` | Asks for a ride |
| `GET /rides`, `GET /rides/:id` | The rider's rides, each `searching`, `waiting`, `proposed`, `confirmed`, `departed` or `expired`. `asked` lists the drivers who have been shown the pickup |
| `POST /rides/:id/proposals/:route/refuse` | The rider turns their car down, even once accepted, until it sets off. With `?always=true`, that covers all of their commute's rides |
| `DELETE /rides/:id` | Cancels a ride, and leaves its car |
| `POST /commutes` | Posts a commute, with a route's or a ride's body. Each trip that it makes shows its owner the `commute` id |
| `GET /commutes`, `GET /commutes/:id` | The member's commutes, with their `regulars` and any `away` |
| `PUT /commutes/:id/away` | Adds the local dates from `first` to `last` to those that are skipped, and returns the commute. Its `away` lists them as spans, in date order |
| `DELETE /commutes/:id/away` | Clears all of those dates |
| `DELETE /commutes/:id` | Removes a commute, its regulars, and its trips whose windows haven't opened |
| `DELETE /commutes/:id/regulars/:other` | Ends a regular for good, from either side. `:other` is the other commute's id |
| `GET /routes/:id/seats` | A car's `total`, `taken` and `free` seats |
| `GET /routes/:id/seats/changes` | Server-sent events: `changed` comes at once and whenever a rider joins or leaves or the total of seats changes, to say that the seats should be read again |
| `GET /healthz` | Whether the server is ready |

An error reply has a code and a sentence, as in `{"error": "same_trip", "message": "…"}`. A write about
a route, a ride or a commute gets its first reply if it repeats an `Idempotency-Key` header within a
day.

## What is proved

The brief's main promises are proved, whatever requests are made:
- A driver's detour is never over their limit. It's the route's length with its riders' stops minus
  its length without them.
- A car never has more riders than its driver offered seats.
- Each rider is picked up once, and later dropped off once, at the places that they asked for.
- No ride is in two cars, and nobody is in two cars that may set off at the same moment.

So are these:
- A ride is seated only by the driver that it was proposed to, or as a regular of that car's commute.
  Once its car has set off, it never looks for another.
- A car's departure window is the time that suits its driver and all of its riders, as they join and
  leave. It stops changing once the car has set off.
- A new rider's stops go where they add the least distance, between the route's ends and with the
  other stops left in order.
- A search picks the car that the ride lengthens least, of those that can take it, and leaves it in
  line only if there's none. A tie goes to the departure window that ends first, and then to the older
  route. A car that's new or gains room takes rides from the line, oldest request first.
- The time to answer a proposal is worked out as half the time left until the car's last moment to set
  off with that rider. It's from 5 minutes to 12 hours, and never goes past that moment.
- Changing a route's seats or limit costs nobody their seat. If the car has set off, or its riders
  already use more, nothing changes.
- What a member is told of trips, in replies and in mail, doesn't show where anyone else's ride begins
  or ends, unless it's in their car or proposed to it. Nor does it show anyone else's waypoints, stops
  or `asked`, or the places, schedule or `away` that are stored with their commute.

### The limits of those proofs
- Distances are straight lines from stop to stop, so a detour by road can be over the limit.
- Drivers don't report leaving, so a car has "set off" once its departure window has passed.
- Each account counts as a person, so dan@ and dan+2@ are two. Two trips are the same only if their
  windows share a moment, so a rider can have one seat from 07:00 to 07:29 and another from 07:30.
- The proof about pickups doesn't cover timing, or what being matched gives away. Nor does it cover a
  repeated `Idempotency-Key`, whose first reply may show a rider who has since left.
- They start from an empty store, and trust the store's library. They also rest on three things that
  are checked on every call: that a ride that's being found a car still needs one, that a ride that's
  being seated as a regular's is one, and that a letter that names a place has the right recipient.

## What is checked on every change

These rules aren't proved, but a change that would break one isn't saved:
- Only its owner posts or deletes a commute, sets its days away or changes a route's seats or limit.
  Only its owner or their commute adds a trip.
- Only its owner removes a trip whose window hasn't passed. The exception is that the server, as it
  starts, removes any that an older build left still to set off on a day away.
- A ride is never again proposed to or seated with a driver once either has refused the other.
- A ride's `asked` has each driver that it's proposed to or seated with, and never loses one.
- A commute never makes a day twice, and has no trip that's still to set off on a day away.
- Only a driver makes a regular, and a regular isn't left without a seat that their driver's car could
  give them. Finding the regulars and the trips to check is only tested.

## What is only tested

The proofs say what can't happen. The rest is only tested, including these:
- A request does what it asks, with the places, times and limits that were sent.
- Nobody joins without confirming their address, and the limits on a member's trips hold.
- Searches run whenever they should, ids tell which trip is older, and all of a car's room gets used.
  Each proposal is given its deadline, the right ones move on, and the room that an overdue ride
  leaves goes to the oldest request.
- A refusal covers that driver's new accounts, and two members' addresses never count as one in `asked`.
- A commute's days are made on time and by the local clock, and a regular gets their best car.
- Each reply and mail goes to the member that it was made for, and mail that's no longer true is
  dropped. The log and the refusal of a write give no pickup away.
- Seat counts are live, and the data survives a crash or an upgrade.

The tests are examples, simulated faults, generated requests, and random days and weeks that are judged
by slow, plain models. `stet prove --thorough` checks the proofs, and `stet test --thorough --scripts`
runs the tests. The three scripts in slow/ try thousands of members at once, and are run by hand.
