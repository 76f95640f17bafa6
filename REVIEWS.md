# Reviews

## 2027-01-07, at 5ab9004
One cosmetic bug. I found no lost data, broken limit, panic or slow request.

### What I tried
- On the built server: odd bodies, times, zones and addresses, strangers, repeated keys, seat watchers,
  password resets and the hourly limit.
- About 100,000 random actions, five at a time, with `PATCH`, regulars, partings, account deletions and
  kills. Some runs had windows a few seconds long, and two had overdue proposals. A separate checker
  recomputed detours, and looked for a ride left out, a refusal ignored or a proposal not mailed.
- 12,000 waiting commuters, where the slowest write that I timed took 0.4 s. A driver with 200 full
  20-seat cars of 100 waypoints deleted their account, and all of the riders were mailed in 0.4 s.
- In scenes: a changed route through a relay outage and a power loss, 16 days of downtime, and the
  week in which the clocks go back.

### Bugs
1. **Two refusals have no sentence** (cosmetic).
   - Input: `POST /reset` with `{"code": "aaaa-bbbb-cccc", "password": "another long one"}`, or
     `POST /routes` from a member who is over the hourly limit.
   - Right answer: a `message` that a person can read, since README.md says "A refusal has a code and
     a sentence". A wrong code at `POST /join` gets "That code is wrong, or has expired."
   - What it did: 403 `{"error": "bad_code", "message": "bad_code"}`, and 429
     `{"error": "too_many", "message": "too_many"}`.

### Gaps that could hurt someone, for the owner to decide
I saw each of these. They follow README.md and NOTES.md, so I don't count them as bugs. Worst first:
1. **A second `away` silently cancels the first.** On 4 March Dan sets 15 to 16 March, and then 26 to
   30 March. His routes for the 15th and 16th are made, and his regular Ann is `confirmed` in a car
   that won't come. Neither is mailed. Nor can an `away` for days that are already due be undone.
2. **A regular can be confirmed in a car that may have left, and its driver isn't told.** The window is
   07:30 to 08:00, and Bob cancels at 07:58. Ann is mailed "Your ride is confirmed", while Dan's only
   mail is "A rider has left your car".
3. **A skipped day gets no warning.** Ann has a dated ride from 07:00 to 07:30 when her 07:30 commute
   makes that day, and later cancels it. She has no ride that day, and no "You have no seat yet" mail.
4. **A driver who has lost a taken seat can't say so.** With two riders, `{"seats": 1}` gets 409
   `too_few_seats`, so he has to withdraw from both. This is the open question in NOTES.md.
5. **A repeat shows a pickup that has been deleted.** Dan sends a `PATCH` with an `Idempotency-Key`
   while Ann is proposed to him, and she deletes her account. Repeating it still shows her address and
   pickup. He had seen both before.
6. **A proposed rider whom a change puts out gets no `changed`.** Their stream of seats just ends,
   though the ticket says that anyone watching gets one. They may no longer read those seats.
7. **Two commutes can overlap if they're posted before the clocks go back.** At 08:10 on Monday
   22 October 2035, Dan posts two for Mondays from 07:30 to 08:00 in Europe/London. Both get 201, as
   the next such window is over 168 hours away. The second made no trips in the next two weeks.

Earlier tickets settled these, and they still hold:
- A colleague who knew a car's waypoints and limit found its rider's pickup to within a meter, in 112
  requests, without appearing in her `asked`. A route with a 1,000 km limit is shown waiting pickups.
- A driver whom a rider has parted from is asked about her dated rides, and her commute if she posts
  it afresh.
- ann@ and ann+2@ were confirmed in two cars at the same time.
