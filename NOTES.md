# Notes

## Rules that must always hold
1. A driver never has to go further out of their way than they said they would.
2. A car never has more riders than its driver offered seats.
3. A rider is always picked up before they are dropped off.
4. Nobody is in two cars for the same trip.
5. Nobody gets into a car unless its driver accepted that ride, or they were that driver's regular
   when they were seated.
6. Nobody asks for a ride before they have confirmed their address.
7. Only a rider and the driver who is asked to take them can see where that rider is picked up.
8. No driver is shown a rider's pickup without appearing in that ride's `asked`.
9. An overdue proposal never keeps a ride from a car that could take it and whose driver hasn't
   been asked.
10. A regular never goes without a seat that their driver's car could give them.
11. A commute never makes two trips for one day, or brings back one that was removed.
12. Changing a route never costs a rider the seat that its driver gave them.
13. Only its driver can change a route, and a change that's refused changes nothing.
14. While a date is in a commute's `away`, it has no trip for that date that's still to set off.
15. A driver is told when a regular gets a seat in their car at short notice.

## Other rules

### Members
- Anyone may both drive and ride. A mailed code lasts an hour, and a member's password can't be their
  own address.
- Staff are trusted. Nobody vets drivers, and nothing closes the account of someone who leaves the
  company.
- A member has at most 200 trips and 10 commutes. They can try to add 300 trips in an hour, counting a
  commute as ten and a change to a route as one, even if it gets 404 or 409. Joining again doesn't
  reset that count, but restarting the server does.
- A member who deletes their account gives up their rides one at a time, oldest request first. So a
  ride in line goes to the first car that this frees, even if the next would be better.

### Trips
- A route has 2 to 100 waypoints, 1 to 20 seats and a detour limit of up to 1,000 km. A window
  includes both of its ends, is at most 24 hours long, and mustn't have passed.
- A new ride or rider's commute gets 400 if its pickup and drop-off are the same, to a millionth of a
  degree. A route may end where it begins.
- Each leg is rounded up to a whole meter, so even a stop that's right on the road can add a few.
- There are no travel times, so a rider's window is for when the car sets off, and they hold a seat
  for the whole drive.
- A trip can't be edited, apart from a route's seats and limit. A driver can't put out an accepted
  rider, so one who has lost a taken seat has to withdraw the route, or ask a rider to leave.
- Once a car has set off, changing its route or refusing a seat in it gets 409 `window_passed`.
- A change to a route has the same ranges as posting, and a null is a bad value.
- When a route is removed, its riders look for another car. If it had set off, their rides are
  `departed` instead, and count as their trips until they cancel them.
- A trip is deleted 48 hours after its window ends, and a seated ride goes with its route.

### Proposals and the line
- A ride is proposed to one driver at a time. A proposal doesn't take a seat, but a car never has more
  open proposals than free seats. Overdue ones count, so two overdue rides in two cars that have no
  other room don't swap.
- A proposal's `answer_by` is fixed when it's made. One from before there were deadlines has the car's
  last moment to set off with that rider.
- A proposal moves on to the next best car in just these cases, and never because a better car comes:
  - Either side refuses it, or the route is removed.
  - The car's last moment to set off with that rider passes, whatever its `answer_by`.
  - It no longer fits or has no room, once another rider is seated or the route is changed. The newest
    request loses its room first, and is `searching` for a moment.
  - Its `answer_by` has passed, so that it's overdue, and a driver who isn't in its `asked` can take
    it. Until one can, it stays open and can still be accepted.
- A ride that no car can take waits. Waiting and overdue rides stand in one line, oldest request first,
  and each is proposed as soon as a car can take it.
- A car that's new or gains room seats its regulars, and then takes all that it can from the line. The
  room that overdue rides left for it comes next. If that moves many rides it takes a while, and a ride
  that's asked for, loses its car or becomes overdue meanwhile may get a seat ahead of them.

### Refusals
- A refusal by either side keeps that driver from that ride for good, in any of their cars. It holds
  if they join again with that address, in any case or with a +tag, but an alias or a second domain
  escapes it. Nothing else is a refusal, so a driver who was silent or ran out of room may be asked
  again, with a new `answer_by`.
- A rider who refuses a seat leaves the car as if they had cancelled, and the ride looks for another.
- Refusing with `?always=true`, or ending a regular, is a refusal for all of that commute's rides, and
  ends its being a regular of any commute of that driver's. If the rider does it, those rides leave
  that driver's cars that haven't set off. If the driver does, seats already given stay.

### Who sees what
- A ride's `asked` is in the order first asked, and keeps an address until the ride is deleted. Two
  that differ only in case are listed once, unless they can be separate members, as sam@ and ſam@
  (U+017F) can. If an older build left drivers out, only the one that the ride has now is added.
- A rider never sees the car's other riders, and sees the driver's address from the proposal on. A
  car's seats can be watched by its driver, its riders and those who are proposed to it.
- A driver stops seeing a pickup once its ride leaves their car or their proposals, but keeps the mail.

### Mail
- A driver is mailed when a rider leaves, and riders when their route is removed. If the car had set
  off, that mail tells them to cancel and ask again if they weren't picked up. Whoever ends a regular,
  the other side is mailed.
- Nobody is mailed that a ride has expired, that a route has been changed, or that deleting a commute
  has ended its regulars.
- If a commute's ride has no seat 12 hours before its window opens, its rider is warned once, unless
  the ride was made later than that.
- A regular's seat is at short notice from 12 hours before their ride's window opens, unless the driver
  accepts that very ride. Both sides are then mailed. For an earlier seat the driver isn't, and the
  rider is only if that ride had lost a seat, even by their own refusal.
- Only a short-notice regular's confirmation says that the car may already have left, which it does if
  the departure window has opened by the time that it's sent.
- Mail that's no longer true when it's to be sent is dropped:
  - a proposal, once it has moved on or been accepted
  - a confirmation, or the news that a regular has joined, once the rider leaves or the car sets off
  - a warning or a withdrawal, once the ride has a seat or its window passes. So if the relay is down
    until the rider's next car has set off, their last mail still names the first driver
  - a withdrawal after setting off, two hours after the car's last moment, whatever the rider's window
  - any mail, once the recipient's trip or commute that it's about is gone
- After a crash a mail may arrive twice.

### Commutes
- A new commute mustn't share a moment with another of the member's in the next 168 hours, even on a
  day that they're away.
- A `latest` before `earliest` is on the next day, and a trip's day is the one on which its window
  opens. When the clocks change, the window keeps its usual length, and an `earliest` that's skipped or
  repeated takes the old offset.
- Days that are already due are made at once, on posting or after downtime, unless their windows have
  passed.
- A day is skipped for good if its trip is removed, or if when it falls due it's `away`, it clashes
  with another of the member's trips or they have 200. Clearing `away` brings none of those back.
- Setting days as `away` removes their trips as deleting each would. A trip stays only if its car has
  set off or its window has passed.
- Spans of `away` that overlap or adjoin are merged, and a request that would leave over 20 gets 409
  `too_many_aways`. A span keeps its `first`, and leaves once its last date's window has passed, even
  if the commute doesn't run that day. An empty `away` is left out.
- A trip that outlasts its commute still shows the `commute` id, but `?always=true` treats it as a
  dated trip.

### Regulars
- Being a regular is between two commutes, so it doesn't cover either member's other trips.
- A regular's ride that needs a car, even one that's proposed, is confirmed at once in the best route
  of its drivers' commutes that it fits, unless either refused the other for that ride. It isn't moved
  if a better one comes later.
- Regulars go ahead of open proposals, and never of seated riders. Those who want the same car go in
  the order that its driver first accepted them. Any room that a regular leaves elsewhere goes to the
  line before the proposals that they put out look for it.
- A regular's ride is made early, as soon as a route of their driver's commute shares a moment with
  its window, whether or not it fits. A day that's skipped then for a clash stays skipped, but one
  that's `away` is still not yet due.
- Routes that fall due at the same moment and share regulars are made together, so that each regular
  gets the best of them. That stops at 20 routes, or at 400 regulars. Otherwise new routes count as
  posted one after another.
