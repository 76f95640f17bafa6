# Reviews

## 2027-01-07, at 5ab9004
One cosmetic bug. I found no lost data, broken limit, panic or slow request.

### What I tried
- On the built server: odd bodies, times, zones and addresses, strangers, repeated keys, seat watchers,
  password resets and the hourly limit.
- About 100,000 random actions, five at a time, with `PATCH`, regulars, partings, account deletions and
  kills. Some runs had windows a few seconds long, and two had overdue proposals. A separate checker
  recomputed detours, and looked for a ride left out, a refusal ignored or a proposal not mailed.
- 12,000 waiting commuters, where the slowest write that I timed took 0.4 s. A driver with 200 full
  20-seat cars of 100 waypoints deleted their account, and all of the riders were mailed in 0.4 s.
- In scenes: a changed route through a relay outage and a power loss, 16 days of downtime, and the
  week in which the clocks go back.

### Bugs
1. **Two refusals have no sentence** (cosmetic).
   - Input: `POST /reset` with `{"code": "aaaa-bbbb-cccc", "password": "another long one"}`, or
     `POST /routes` from a member who is over the hourly limit.
   - Right answer: a `message` that a person can read, since README.md says "A refusal has a code and
     a sentence". A wrong code at `POST /join` gets "That code is wrong, or has expired."
   - What it did: 403 `{"error": "bad_code", "message": "bad_code"}`, and 429
     `{"error": "too_many", "message": "too_many"}`.

### Gaps that could hurt someone, for the owner to decide
I saw each of these. They follow README.md and NOTES.md, so I don't count them as bugs. Worst first:
1. **A second `away` silently cancels the first.** On 4 March Dan sets 15 to 16 March, and then 26 to
   30 March. His routes for the 15th and 16th are made, and his regular Ann is `confirmed` in a car
   that won't come. Neither is mailed. Nor can an `away` for days that are already due be undone.
2. **A regular can be confirmed in a car that may have left, and its driver isn't told.** The window is
   07:30 to 08:00, and Bob cancels at 07:58. Ann is mailed "Your ride is confirmed", while Dan's only
   mail is "A rider has left your car".
3. **A skipped day gets no warning.** Ann has a dated ride from 07:00 to 07:30 when her 07:30 commute
   makes that day, and later cancels it. She has no ride that day, and no "You have no seat yet" mail.
4. **A driver who has lost a taken seat can't say so.** With two riders, `{"seats": 1}` gets 409
   `too_few_seats`, so he has to withdraw from both. This is the open question in NOTES.md.
5. **A repeat shows a pickup that has been deleted.** Dan sends a `PATCH` with an `Idempotency-Key`
   while Ann is proposed to him, and she deletes her account. Repeating it still shows her address and
   pickup. He had seen both before.
6. **A proposed rider whom a change puts out gets no `changed`.** Their stream of seats just ends,
   though the ticket says that anyone watching gets one. They may no longer read those seats.
7. **Two commutes can overlap if they're posted before the clocks go back.** At 08:10 on Monday
   22 October 2035, Dan posts two for Mondays from 07:30 to 08:00 in Europe/London. Both get 201, as
   the next such window is over 168 hours away. The second made no trips in the next two weeks.

Earlier tickets settled these, and they still hold:
- A colleague who knew a car's waypoints and limit found its rider's pickup to within a meter, in 112
  requests, without appearing in her `asked`. A route with a 1,000 km limit is shown waiting pickups.
- A driver whom a rider has parted from is asked about her dated rides, and her commute if she posts
  it afresh.
- ann@ and ann+2@ were confirmed in two cars at the same time.

## 2027-01-08, at dd29502
Two bugs, both on unusual input. I found no lost data, panic, or broken seat or detour limit. The code
is as it was for the review above, so its bug and its gaps still stand.

### What I tried
- The built server with a real STARTTLS relay on the loopback address. The relay bounced, deferred,
  stalled, went down, and lacked SMTPUTF8 or TLS. Bad mailboxes delayed a code by 8 s at most, and
  didn't delay a proposal.
- Upgrades from four older builds (9b16dbc, cdde5ea, 40fa21e and 0b75305), each killed with seats,
  proposals, a refusal and unsent mail.
- Store files cut short, damaged, missing or reached through a link, and two servers on one folder.
  It either refused to start or had all of its trips.
- About 40 odd addresses, codes used for the wrong purpose or account, one key on different requests,
  windows in the year 10000, and a stream after logging out, which ended in 27 s.
- Many cars posted at once for a long line of overdue rides.
- In scenes, the gaps in NOTES.md that the last review didn't list, and 100 days of a commute.

### Bugs
1. **A burst of new cars takes minutes to reach the line, and rides can expire beside empty seats.**
   - Input: 1,000 drivers post 3-seat routes with two waypoints and a 5,000 m limit, from within
     about 1 km of (51.75, -1.26) to (51.57, -1.31). Then 3,100 riders ask from the same area, all for
     the drivers' window. So 3,000 are proposed and 100 wait. Nobody answers. Once all are overdue,
     300 more drivers post such routes within 4 s.
   - Right answer: all 3,100 have a new proposal within seconds, as there are 3,900 seats and each ride
     "is proposed as soon as a car can take it". NOTES.md allows "a while", but when just one car is
     posted, the same 3,000 overdue rides all move in 8 s.
   - What it did: it took about 280 s, with a core busy throughout, and 163 s for 100 new cars. With
     222 s left in the window, the 100 waiting rides became `expired` with an empty `asked`, and 333
     others never left their silent driver. Other writes stayed fast.
   - It takes both a long line and a burst. With 100 cars posted a second apart it took 33 s, and with
     300 drivers, 930 riders and 30 new cars it took 5 s.
2. **A driver can be shown a pickup without appearing in `asked`** (minor, as it takes a rare address).
   - Input: sam@example.com and ſam@example.com (with U+017F) both join, as separate members. Sam posts
     Dan's route from TICKET.md, and ſam posts Eve's. Ann asks, is proposed to Sam, and he withdraws.
   - Right answer: her `asked` has both addresses, by rule 8 in NOTES.md. Or else, if the two differ
     only in case, the second join gets 409 `taken`, as åsa@ does after Åsa@.
   - What it did: ſam is shown and mailed her pickup, and is her `car.driver`, but her `asked` is
     `["sam@example.com"]`. The same goes for kay@, and that name with the Kelvin sign, U+212A.

### Gaps that could hurt someone, for the owner to decide
I saw each of these. They follow README.md and NOTES.md, so I don't count them as bugs. Worst first:
1. **Someone who leaves the company keeps their access, and their commute runs on.** A member whose
   domain had been dropped from `STAFF_DOMAINS`, and whose mail bounced, logged in, posted a route and
   was shown a waiting pickup. And 100 days after a driver's last request, his regular was still
   `confirmed` for every day. An operator has no way to close an account.
2. **`away` for today gets 200 and leaves today's car, once its window has opened.** Dan's window is
   06:00 to 09:00, and his regular Ann's is 08:30 to 09:00. At 06:10 he sets today as `away`, and the
   reply shows it. She stays `confirmed`, with no mail. He would have to delete the route too.
3. **A rider isn't mailed when their car's time shrinks.** Ann is mailed that it sets off between 07:00
   and 09:00, and that this may change. Dan then accepts Bob, whose window ends at 07:00. The car now
   leaves at exactly 07:00, and she gets no mail.
4. **Mail gives a commute's times in UTC.** In June, a 07:30 to 08:00 commute in Europe/London is
   mailed as "between 2035-06-14T06:30:00.000Z and 2035-06-14T07:00:00.000Z".
5. **One unanswered proposal keeps a car from everyone else, and dated rides expire with no mail.** Dan
   has one seat and doesn't answer about Ann for four days. Bob waits, and is never proposed to him.
   Both rides expire, and neither rider is told.
6. **A relay without TLS leaves a server that nobody can join.** `/healthz` says ok and `POST /codes`
   gets 202, but no code is sent, and only the log says why. README.md doesn't say that TLS is needed.
7. **A rider who deletes their account has their driver mailed about past trips.** Dan got eight "A
   rider has left your car" mails, two of them for trips that had ended on earlier days.
