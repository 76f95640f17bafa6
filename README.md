# Carpool

An HTTP service that pairs an employer's staff who need a ride with colleagues who drive their way.
A driver posts a route, and a rider asks for a ride. The service proposes it to the car whose route
it lengthens least, and the driver accepts or refuses. If they haven't by the proposal's `answer_by`,
it moves to another car. Both are told by mail, and can watch the car's seats fill. A trip that
repeats each week can be posted once, as a commute, and a driver can keep its rider as a regular.
NOTES.md has the open questions and the finer rules.

**Riders should name a public meeting point as their pickup, and not their home.** Each driver who is
asked is shown it, and a colleague who asks for many rides can work it out from which ones fit.

**Parting from a driver covers one commute, and ends with it.** If you delete your commute and post it
afresh, as you must to change its times, its pickup can be shown to a driver you had parted from,
whichever of you ended it.

## Running it

    stet build
    SMTP=log MAIL_FROM=carpool@example.com STAFF_DOMAINS=example.com tmp/main

| Setting | Meaning |
|-|-|
| `STAFF_DOMAINS` | The mail domains that may join, with commas between them. Required |
| `SMTP` | The mail relay's HOST:PORT, or `log` to print mail in the log instead. Required |
| `MAIL_FROM` | The address that mail comes from. Required |
| `HOST`, `PORT` | Where it listens, which is 127.0.0.1:8080 by default |
| `HOSTS` | The names that it answers to, once it's deployed |
| `DATA` | The folder for its data, which is data/ by default |

Join with the code that's mailed to you, which gives you a token. Do that for Dan and for Ann:

    curl 127.0.0.1:8080/codes --json '{"email": "dan@example.com"}'
    curl 127.0.0.1:8080/join --json '{"email": "dan@example.com", "password": "a long password", "code": "CODE"}'

Dan posts a route, Ann asks for a ride, and Dan accepts it. ROUTE and RIDE are the ids that come back:

    curl 127.0.0.1:8080/routes -H 'Authorization: Bearer DANS_TOKEN' --json '{
      "waypoints": [{"lat": 51.75, "lon": -1.26}, {"lat": 51.57, "lon": -1.31}],
      "window": {"earliest": "2035-03-05T07:30:00Z", "latest": "2035-03-05T08:00:00Z"},
      "seats": 3, "max_detour_m": 5000}'
    curl 127.0.0.1:8080/rides -H 'Authorization: Bearer ANNS_TOKEN' --json '{
      "pickup": {"lat": 51.67, "lon": -1.24}, "drop_off": {"lat": 51.57, "lon": -1.31},
      "window": {"earliest": "2035-03-05T07:00:00Z", "latest": "2035-03-05T07:45:00Z"}}'
    curl -X POST 127.0.0.1:8080/routes/ROUTE/proposals/RIDE/accept -H 'Authorization: Bearer DANS_TOKEN'
    curl 127.0.0.1:8080/routes/ROUTE/seats -H 'Authorization: Bearer ANNS_TOKEN'
    curl -N 127.0.0.1:8080/routes/ROUTE/seats/changes -H 'Authorization: Bearer ANNS_TOKEN'

Until the car sets off, Dan can change its seats, its detour limit or both, and Ann keeps her seat:

    curl -X PATCH 127.0.0.1:8080/routes/ROUTE -H 'Authorization: Bearer DANS_TOKEN' --json '{
      "seats": 2, "max_detour_m": 3000}'

A commute has `weekly` in place of `window`. Its routes are made eight days ahead, and its rides
seven. If both have posted one, Dan can add `?always=true` as he accepts, and Ann's rides are then
confirmed in his car whenever they fit:

    curl 127.0.0.1:8080/commutes -H 'Authorization: Bearer ANNS_TOKEN' --json '{
      "pickup": {"lat": 51.67, "lon": -1.24}, "drop_off": {"lat": 51.57, "lon": -1.31},
      "weekly": {"days": ["mon", "tue"], "earliest": "07:30", "latest": "08:00", "zone": "Europe/London"}}'

The time zones are built in, so build it again when a country that you serve changes its clock rules.

Back up the data before you upgrade. A new build opens an older one's data, but the older may not
start on it again.

## Requests

| Request | What it does |
|-|-|
| `POST /codes`, `POST /join` | Mails a code to `email`, and joins with `email`, `password` and `code` |
| `POST /login`, `POST /logout` | Starts a session with `email` and `password`, and ends one |
| `POST /forgot`, `POST /reset` | Mails a code to `email`, and sets a new `password` with that `code` |
| `DELETE /me` | Deletes the account, its commutes and its trips. Ten minutes after logging in, it takes the `password` |
| `POST /routes` | Posts a route |
| `GET /routes`, `GET /routes/:id` | The driver's routes, with their stops, detour, riders and proposals. Each proposal has an `answer_by` |
| `PATCH /routes/:id` | Changes the total of `seats`, the `max_detour_m` or both, for that day alone. Less than its riders already use gets 409 `too_few_seats` or `limit_too_low` |
| `POST /routes/:id/proposals/:ride/accept`, `…/refuse` | The driver's answer. With `?always=true`, accepting makes the rider a regular, and refusing covers all of their commute's rides |
| `DELETE /routes/:id` | Withdraws a route |
| `POST /rides` | Asks for a ride |
| `GET /rides`, `GET /rides/:id` | The rider's rides, each `searching`, `waiting`, `proposed`, `confirmed`, `departed` or `expired`. `asked` lists the drivers who have been shown the pickup |
| `POST /rides/:id/proposals/:route/refuse` | The rider turns their car down, even once accepted, until it sets off. With `?always=true`, that covers all of their commute's rides |
| `DELETE /rides/:id` | Cancels a ride, and leaves its car |
| `POST /commutes` | Posts a commute, with a route's or a ride's body. Each trip that it makes shows its owner the `commute` id |
| `GET /commutes`, `GET /commutes/:id` | The member's commutes, with their `regulars` and any `away` |
| `PUT /commutes/:id/away` | Adds the local dates from `first` to `last` to those that are skipped, and returns the commute. Its `away` lists them as spans, in date order |
| `DELETE /commutes/:id/away` | Clears all of those dates |
| `DELETE /commutes/:id` | Removes a commute, its regulars, and its trips whose windows haven't opened |
| `DELETE /commutes/:id/regulars/:other` | Ends a regular for good, from either side. `:other` is the other commute's id |
| `GET /routes/:id/seats` | A car's `total`, `taken` and `free` seats |
| `GET /routes/:id/seats/changes` | Server-sent events: `changed` comes at once and whenever a rider joins or leaves or the total changes, to say that the seats should be read again |
| `GET /healthz` | Whether the server is ready |

A refusal has a code and a sentence, as in `{"error": "same_trip", "message": "…"}`. A write about
a route, a ride or a commute gets its first reply if it repeats an `Idempotency-Key` header within a
day.

## What's proved, checked and tested

**Proved,** taking the store's library on trust. These say what can't happen. That a request does
what it asks, with the places, times and limits that were sent, is only tested. In all of them:
- Distances are straight lines from stop to stop, so a detour by road can be longer than the limit.
- A car has "set off" once the last moment of its departure window has passed.
- Each account counts as a person, so someone with two addresses counts as two.

Of a car:
- Its detour is its length with its riders' stops minus its length without them, and is never over
  the driver's limit. A rider's leaving never makes it longer.
- It never has more riders than the seats that are offered.
- Each rider in it is picked up once, and later dropped off once, at the places that their ride asked
  for. The driver's waypoints keep their order.
- Its departure window lies within the driver's window and each of its riders'. Until it sets off,
  that window has every time that suits them all, whoever joins or leaves.
- A new rider's stops go where they add the least distance, between the route's ends and with the
  other stops left in order. A ride fails to fit only if the car is full, has no time left that
  suits, or would go over its limit.

Of every request and job, starting from an empty store:
- No ride is in two cars, and nobody has two trips whose windows overlap. So nobody is in two cars
  that may set off at the same moment, as a rider or a driver.
- A ride whose car has set off never looks for another.
- A ride is seated only by the driver that it was proposed to, or as a regular of that car's commute.
- These rest on two checks that run on every call: a ride that's being found a car still needs one,
  and a ride that's being seated as a regular's really is one.

Of a driver's valid request to change their route:
- Everyone who had a seat still has it, in the same car.
- It's refused if the car has set off, or if it asks for fewer seats or less detour than the riders
  already use. Then no route or ride changes.
- Otherwise the route gets the new seats and limit. Nothing else that any driver offered changes.
- The refusals for a bad body, a stranger and the hourly limit are only tested. So are which proposals
  stay, and who gets any new room.

Of matching, for one search or one offer of a car:
- A car can take a ride if the ride fits, the car has room for a proposal, and neither side has
  refused the other. If the ride is overdue, the driver also mustn't be in its `asked`. Which
  spellings count as one address is only tested.
- A search proposes a ride to the car that it lengthens least, of those that can take it. A tie goes to
  the departure window that ends first, and then to the older route. The ride waits, or stays with a
  driver whose time is up, only if no car can take it.
- A car that's offered to waiting and overdue rides gets only those that it can take, oldest request
  first, and no more than it has room for.
- A deadline is worked out as half the time left, from 5 minutes to 12 hours, and never past the last
  moment to set off. That a proposal is given that deadline, and keeps it, is only tested.
- After either side refuses one ride, it isn't in any car of that driver's, or proposed to one. For a
  regular's ride, that rests on a check as it's seated. That the refusal covers that driver's new
  account, and keeps no other driver away, is only tested.
- The rest is only tested: that searches and offers run whenever they should, that ids tell which is
  older, that all of a car's room gets used, who gets the room that an overdue ride leaves, and which
  car a regular takes.

Of commutes:
- Merging a span into a list of days away loses no date, and adds only its own. Their order, and when a
  span leaves the list, are only tested.
- Seating a regular in a car whose departure window then opens within 12 hours, or has opened, queues
  the notice that they have joined. That it reaches the driver, and the rider's mail, are only tested.

Of who sees a pickup:
- A member isn't shown where anyone else's ride begins or ends, unless it's in a car that they drive or
  proposed to one. Nor are they shown the waypoints, stops or detour of anyone else's car.
- They aren't shown the `asked` of anyone else's ride, or the places, schedule or `away` that are
  stored with anyone else's commute.
- That covers what they're told of routes, rides, commutes and seats, the refusal of a read, and the
  mail about trips. A letter that names a place has its recipient checked as it's written.
- It doesn't cover timing, or what being matched gives away, which can be enough to find a pickup (see
  NOTES.md). Nor does it cover a write that repeats its `Idempotency-Key`. For a day, that gets its
  first reply, with any pickup that was in it, even if the rider has since left.
- That a reply or a letter goes to the member it was made for, and what a write's refusal or the log
  says, are only tested.

**Checked at every change,** which isn't saved if it fails:
- Only its owner posts or deletes a commute. Only its owner or their commute adds a trip, and only its
  owner removes one that's still to come, unless they have set its date as away.
- Only its driver changes a route's seats or limit, and only until it sets off. No rider leaves the
  car in that change. A route's waypoints, window and commute never change.
- A ride is never again proposed to or seated with a driver who refused it, or whom its rider refused.
  A refusal that's recorded for a commute is on all of its rides, now and later.
- A ride's `asked` has each driver that it's proposed to or seated with, and never loses one. That the
  address is the driver's own, that two members' addresses never count as one, and that rides from an
  older build list their present driver, are only tested.
- A commute never makes two trips for one day, or brings back one that was removed.
- Only its owner changes a commute's `away`, and it has no trip that's still to set off on those dates.
  That the right trips are found, and that an upgrade removes any that an older build left, are only
  tested.
- Only a driver makes a regular, by accepting one of their rides, and it ends with either commute.
- No regular's ride is left without a seat that their driver's car could give it. Finding the regulars
  who want a car that gains room, and making their rides in time, are only tested.

**Only tested:**
- Random days are played through the server, beside a slow model that says which car each ride has,
  its deadline, who is mailed, who sees each pickup and whom its rider is told of.
- Random weeks of commutes are judged by a plain reading of their rules: when each day is made or
  skipped, what being away removes, which car a regular takes, who goes first, who is told, and what
  parting undoes.
- Random bursts of new cars are judged on which overdue and waiting rides get which car, and on how
  many changes that takes.
- Drivers also change their seats and limits in random mornings and weeks, which are judged on who
  stays, who moves on and who gets the room.
- Scenes that differ in one pickup are compared on every route about trips, for riders in the same car,
  a fellow regular, a refused driver and a driver who wasn't asked.
- A search of generated requests looks for a broken rule or a 500. It can't read a mailed code, so
  joining and resetting a password have tests of their own.
- Examples cover turning latitudes and longitudes into meters, confirming addresses, the mail about a
  late withdrawal, dropping mail that's no longer true, the limit on new trips, repeated writes, the
  live counts and recovery from crashes. They also cover local times and clock changes, the limits on
  commutes, the warning of no seat, the mail to regulars, which proposals make way for them, and the
  words of each route's refusals.
- Three scripts are run by hand. slow/overdue.py has one new car move 3,000 overdue rides, slow/burst.py
  has 300 do it at once, and slow/commutes.py has a day fall due for 500 drivers and 2,000 regulars.
