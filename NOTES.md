# Notes

## Open questions
- **Should every confirmation say when the car may already have left?** The ticket asks for that of a
  regular's seat at short notice, so only that one does. If the driver accepts the ride, or a regular
  was seated earlier, the mail doesn't, even if it's held up until the window has opened.

## Rules that must always hold
1. A driver never has to go further out of their way than they said they would.
2. A car never has more riders than its driver offered seats.
3. A rider is always picked up before they are dropped off.
4. Nobody is in two cars for the same trip.
5. Nobody gets into a car unless its driver accepted that ride, or they were that driver's regular
   when they were seated.
6. Nobody asks for a ride before they have confirmed their address.
7. Only a rider and the driver who is asked to take them can see where that rider is picked up.
8. No driver is shown a rider's pickup without appearing in that ride's `asked`.
9. An overdue proposal never keeps a ride from a car that could take it and whose driver hasn't
   been asked.
10. A regular never goes without a seat that their driver's car could give them.
11. A commute never makes two trips for one day, or brings back one that was removed.
12. Changing a route never costs a rider the seat that its driver gave them.
13. Only its driver can change a route, and a change that's refused changes nothing.
14. While a date is in a commute's `away`, it has no trip for that date that's still to set off.
15. A driver is told when a regular gets a seat in their car at short notice.

## Other rules
- An address is an email address. Everyone confirms theirs by a mailed code as they join, and anyone
  may both drive and ride. A code lasts an hour.
- Each address is a separate member. So dan@, dan+2@ and an alias can each have a trip at the same
  time, and an alias or a second domain escapes a refusal.
- Staff are trusted. Nobody vets drivers, so anyone can post a route and be shown the pickups that
  are proposed to it. Nothing closes the account of someone who leaves the company.
- Whether a ride fits a car depends on that car's stops, so matching can give a pickup away, despite
  rule 7, to someone who isn't in its `asked`. Knowing a car's two waypoints and its limit, 128
  requests can find its one rider's pickup to about a meter.
- Two of a member's trips are the same trip only if their windows share a moment. So a rider who asks
  for 07:00 to 07:29 and for 07:30 to 08:00 can hold a seat in two cars.
- Drivers don't report leaving, so a car has set off once its departure window has passed. There are
  no travel times, so a rider's window is for when the car sets off.
- A member's password can't be their own address.
- A route has 2 to 100 waypoints, 1 to 20 seats and a detour limit of up to 1,000 km. A window
  includes both of its ends, is at most 24 hours long, and mustn't have passed.
- A new ride or rider's commute gets 400 if its pickup and drop-off have the same coordinates, to the
  millionth of a degree that's kept. Stored ones carry on, and a route may end where it begins.
- Each leg is a straight line, rounded up to a whole meter, so even a stop that's right on the road
  can add a few.
- Stops go between the driver's first and last waypoints. A rider holds a seat for the whole drive.
- A car sets off within its driver's window and all of its riders'. So its departure window narrows
  as riders join, and widens as they leave, unless it has passed.
- A ride is proposed to one driver at a time, and isn't moved if a better car is posted later. Of
  two cars that it lengthens equally, it goes to the one whose departure window ends first, and
  then to the one that was posted first.
- A member who deletes their account gives up their rides one at a time, oldest request first. So a
  ride in line goes to the first car that this frees, even if the next would be better.
- A proposal doesn't take a seat, but a car never has more open proposals than free seats. Overdue
  ones count, so two overdue rides in two cars that have no other room don't swap.
- A proposal's `answer_by` is fixed when it's made. It's half the time then left until the car's last
  moment to set off with that rider, but at least 5 minutes, at most 12 hours, and never past that
  moment. If a later rider brings that moment forward, the proposal ends then, whatever its
  `answer_by`. A proposal from before there were deadlines has that last moment as its own.
- Once `answer_by` passes, the proposal is overdue, and the ride moves to the best car whose driver
  isn't in its `asked`. If there's none, the proposal stays open and can still be accepted.
- Silence isn't a refusal. If a ride loses its car or is refused, a silent driver may be asked again.
- A ride that no car can take waits. Waiting and overdue rides stand in one line, and each is
  proposed as soon as a car can take it. The oldest request goes first.
- A car that gains room takes all that it can from the line, and then the room that overdue rides
  left for it is offered. If that moves many rides it takes a while, and a ride that's asked for, loses
  its car or becomes overdue meanwhile may get a seat ahead of them.
- A proposal moves to the next best car if either side refuses it, if it stops fitting once another
  rider is accepted or the route is changed, or if its time to set off passes. A refusal keeps that
  driver from that ride for good, even if they join again with that address, in any case or with a
  +tag.
- Only a route's seats and detour limit can be changed. For anything else, or for a ride, remove it
  and add another. A driver can't put out one accepted rider. If they withdraw the route, its riders
  are mailed, and look for another car.
- A rider can refuse a driver who has accepted them. They leave the car as if they had cancelled, and
  the same ride looks for its next best car. Once the car has set off, that gets 409 `window_passed`.
- If a route is removed after its car has set off, its rides are `departed`. Their riders aren't
  found another car, and the ride counts as their trip until they cancel it.
- If that's within two hours after the car's last moment to set off, each rider is mailed to cancel
  and ask again if they weren't picked up, even if their own window has passed. That mail is dropped
  if the ride is cancelled, or the two hours pass, before it's sent.
- A driver is mailed when a rider leaves. Mail that's no longer true isn't sent, such as a
  confirmation once the car has set off, or an ordinary withdrawal once the rider has another car or
  their window has passed. So if the relay is down until that other car has set off, the rider's
  last mail still names the first driver. After a crash a mail may arrive twice.
- Nobody is mailed when a ride expires.
- A ride's `asked` has the address of each driver that it has been proposed to or seated with, in the
  order first asked. Two that differ only in case are listed once, unless they can be separate members,
  as sam@ and ſam@ (U+017F) can. Only its rider sees it, and an address stays until the ride is
  deleted. If an older build left drivers out, only the one that the ride has now is added.
- A rider never sees the car's stops or its other riders, and sees the driver's address from the
  proposal on. A car's seats can be watched by its driver, its riders and those who are proposed to it.
- A driver stops seeing a pickup once its ride leaves their car or their proposals. They keep the mail,
  and a write that repeats its `Idempotency-Key` still gets its first reply.
- A trip is deleted 48 hours after its window ends, and a seated ride goes with its route.
- A member has at most 200 trips, and can try to add 300 in an hour, counting routes and rides
  together, a commute as ten, and a try at changing a route as one, even if it gets 404 or 409.
  Joining again doesn't reset that count, but restarting the server does.

### Changing a route
- A change needs `seats`, `max_detour_m` or both, in the ranges for posting. A null is a bad value.
  Once the car has set off, which a rider's window can bring forward, it gets 409 `window_passed`.
- A change that asks for fewer seats than are taken, or a limit below the present detour, is refused
  whole. A driver who has lost a taken seat has to withdraw the route, or ask a rider to leave.
- The route's riders aren't mailed. Room that it gains is used at once, as when a rider leaves: by
  regulars first, and then by the line.
- Proposals that no longer fit move on, and so do those left without room, with the newest request
  first. They are `searching` for a moment. That isn't a refusal, so they can be proposed to that
  driver again, with a new `answer_by`. Those that stay keep theirs.
- Those who watch the car's seats get `changed` if the total changes, and not for the limit alone.
- On a commute's route it changes that day alone, and the route still belongs to the commute.

### Commutes
- A member has at most 10 commutes, and a new one mustn't share a moment with another of theirs in
  the next 168 hours, even on a day that they're away.
- A commute's times are local, and written as 07:30. A `latest` before `earliest` is on the next day,
  and a trip's day is the one on which its window opens. When the clocks change, the window keeps its
  usual length, and an `earliest` that's skipped or repeated takes the old offset.
- A day's route is made 192 hours before its window opens, and its ride 168. Days that are already
  due are made at once, on posting or after downtime, unless their windows have passed.
- A day is skipped for good if, when it's to be made, it clashes with another of the member's trips or
  they have 200. So is a day whose trip is removed.
- Being `away` skips the days from `first` to `last`, and removes their trips as deleting each would.
  A trip stays only if its car has set off or its window has passed. Each request adds its dates, and
  spans that overlap or adjoin are merged.
- A span leaves `away` once its last date's window has passed, even if the commute doesn't run that
  day. Until then it keeps its `first`. An empty `away` is left out.
- A request that would leave over 20 spans gets 409 `too_many_aways`, and changes nothing.
- Clearing `away` brings back no day that was already due, and no trip that was removed.
- Deleting a commute ends its regulars, with no mail about that, and removes its trips whose windows
  haven't opened. A trip that stays still shows the `commute` id, but `?always=true` treats it as a
  dated trip.
- If a commute's ride has no seat 12 hours before its window opens, its rider is warned once, unless
  it was made later than that. The warning is dropped if the ride gets a seat, or its window passes,
  before it's sent.

### Regulars
- Being a regular is between two commutes, so it doesn't cover either member's other trips.
- A regular's ride that needs a car, even one that's proposed, is confirmed at once in the best route
  of its drivers' commutes that it fits, unless either refused the other for that ride. It isn't moved
  if a better one comes later. Regulars who want the same car go in the order that its driver first
  accepted them.
- A regular's seat is at short notice from 12 hours before their ride's window opens, unless the driver
  accepts that very ride. Both sides are then mailed, unless the rider leaves or the car sets off
  before it's sent. If the departure window has opened by then, the rider's mail says that the car may
  already have left.
- For an earlier seat the driver isn't mailed. The rider is only if that ride had lost a seat, even by
  their own refusal.
- Regulars go ahead of open proposals, and never of seated riders. Proposals that are left without
  room move on, with the newest request first. Any room that a regular leaves elsewhere is offered to
  the line before they look.
- A regular's ride is made early, as soon as a route of their driver's commute shares a moment with
  its window, whether or not it fits. So a new route seats its regulars before anyone is proposed.
  A day that's skipped then for a clash stays skipped, but one that's `away` is still not yet due.
- Routes that fall due at the same moment and share regulars are made together, so that each regular
  gets the best of them. That stops at 20 routes, or at 400 regulars. Otherwise new routes count as
  posted one after another.
- A refusal with `?always=true` keeps that driver from all of that commute's rides for good, in any of
  their cars, and ends its being a regular of any commute of theirs. If it's the rider's, those rides
  also leave that driver's cars that haven't set off. If it's the driver's, seats already given stay.
- Ending a regular does the same, and mails the other side. Either kind of parting covers that one
  commute of the rider's, and ends with it.
