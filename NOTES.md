# Notes

## Open questions
- **What is a trip?** The spec speaks of a driver's "usual route" and of "any trip". Here a route is
  posted for one dated departure window, so a driver posts it again for each day. Should it repeat
  by itself? Two of one person's trips count as the same trip if their windows share a moment.
- **Which address does a rider confirm?** Here it's their email address, by a mailed code. Drivers
  confirm theirs too, since they are mailed where riders want to be picked up.
- **Distances along roads?** The spec gives no map, so each leg of a route is a straight line. There
  are no travel times either, so a rider's window is for when the car sets off.

## Rules that must always hold
1. A driver never has to go further out of their way than they said they would.
2. A car never has more riders than its driver offered seats.
3. A rider is always picked up before they are dropped off.
4. Nobody is in two cars for the same trip.
5. Nobody gets into a car unless its driver accepted them.
6. Nobody asks for a ride before they have confirmed their address.
7. Only a rider and the driver who is asked to take them can see where that rider is picked up.
