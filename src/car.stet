// One car's journey: who rides in it, where it stops and when it sets off.
import server/store
import ./geo { Point }
import ./itinerary {
  Insertion, Stop, cheapest_insertion, filter_inserted, filter_twice, inserted, measure,
}
import ./window { Window }

pub type Seats = Int where 1 <= it <= 20
pub type DetourLimit = Int where 0 <= it <= 1_000_000  // meters

// What a driver posts. The car starts at the first waypoint and ends at the last.
pub data Offer { waypoints: List<Point>, window: Window, seats: Seats, max_detour: DetourLimit }
  where 2 <= waypoints.size <= 100

// A car's claims are in terms of this, so it needs claims of its own.
fn Offer.usual_stops(self) -> List<Stop> {
  claim result.size == @waypoints.size
  claim every i in 0..result.size { identical(result[i].at, @waypoints[i]) }

  @waypoints.map(at => Stop { at, purpose: :waypoint })
}

// What a rider asks for. The window is for when the car sets off.
pub data Journey { pickup: Point, drop_off: Point, window: Window }

pub data Rider { ride: Text, journey: Journey }

fn Rider.pickup(self) -> Stop { Stop { at: @journey.pickup, purpose: :pickup(@ride) } }
fn Rider.drop_off(self) -> Stop { Stop { at: @journey.drop_off, purpose: :drop_off(@ride) } }

// These claims hold for every Car, and are tested again when one is read from the disk.
pub type Car {
  pub readonly offer: Offer,
  pub readonly riders: List<Rider>,
  pub readonly stops: List<Stop>,
  pub readonly detour: Int,  // meters
  pub readonly departure: Window,
}
  // It never has more riders than seats.
  claim @riders.size <= @offer.seats
  // Its detour is what the riders' stops add to the usual route, and is within the driver's limit.
  claim measure(@stops) == measure(@offer.usual_stops()) + @detour
  claim 0 <= @detour <= @offer.max_detour
  // Each rider is picked up once, and later dropped off once, at the places that they asked for.
  // allow(slow-guard): A car has at most 20 riders and 140 stops.
  claim every rider in @riders {
    @stops.filter(stop => stop.is_for(rider.ride)) == [rider.pickup(), rider.drop_off()]
  }
  // Its only other stops are the driver's waypoints, in their order, and it starts and ends at one.
  // allow(slow-guard): The same.
  claim every stop in @stops {
    stop.purpose is :waypoint or any rider in @riders { stop.is_for(rider.ride) }
  }
  claim @stops.filter(stop => stop.purpose is :waypoint) == @offer.usual_stops()
  claim 2 <= @stops.size
    and @stops[0].purpose is :waypoint
    and @stops[@stops.size - 1].purpose is :waypoint
  // It sets off at a time that suits everyone in it.
  claim @offer.window.includes(@departure)
  claim every rider in @riders { rider.journey.window.includes(@departure) }

pub Car is store.Row
pub Car is Equal

pub fn Car.new(take offer: Offer) -> Car {
  claim is_widest(result.offer, result.riders, result.departure)

  stops = offer.usual_stops()
  Car { riders: [], stops, detour: 0, departure: offer.window, offer }
}

pub fn Car.free_seats(self) -> Int { @offer.seats - @riders.size }
pub fn Car.carries(self, ride: Str) -> Bool { @riders.any(rider => rider.ride == ride) }

// How a car would take one more rider.
pub data Fit { insertion: Insertion, departure: Window }

// Returns none if the car has no seat, no time still to come that suits, or too far to go.
pub fn Car.fit(self, journey: Journey, now: Moment) -> Fit? {
  claim if result is none and @riders.size < @offer.seats {
    min(@departure.latest, journey.window.latest)
        < max(max(@departure.earliest, journey.window.earliest), now)
      or every i in 1..@stops.size {
        every j in i..@stops.size { @detour_with(journey, i, j) > @offer.max_detour }
      }
  }

  claim if result is some(fit) {
    @riders.size < @offer.seats
      and @detour + fit.insertion.added <= @offer.max_detour
      and fit.departure.earliest == max(@departure.earliest, journey.window.earliest)
      and fit.departure.latest == min(@departure.latest, journey.window.latest)
      and now <= fit.departure.latest
  }

  // What it says is added is the least that could be.
  claim if result is some(Fit { insertion, .. }) {
    1 <= insertion.pickup_before <= insertion.drop_off_before < @stops.size
      and @detour + insertion.added
        == @detour_with(journey, insertion.pickup_before, insertion.drop_off_before)
      and every i in 1..@stops.size {
        every j in i..@stops.size { @detour + insertion.added <= @detour_with(journey, i, j) }
      }
  }

  if @free_seats() == 0 { return none }
  departure = try @departure.shared_with(journey.window)
  if departure.has_passed(now) { return none }
  insertion = cheapest_insertion(@stops, journey.pickup, journey.drop_off)
  if insertion.added > @offer.max_detour - @detour { return none }
  Fit { insertion, departure }
}

// The detour if the journey's stops went before those that are now at `i` and `j`.
spec fn Car.detour_with(self, journey: Journey, i: Int, j: Int) -> Int {
  @detour + itinerary.cost(@stops, i, journey.pickup, j, journey.drop_off)
}

// Adds the rider where their stops add the least distance. Returns false if they don't fit.
pub fn Car.seat(edit self, take rider: Rider, now: Moment) -> Bool {
  require not @carries(rider.ride)
  claim result == ((old self).fit(rider.journey, now) is not none)
  claim @riders == if result { old @riders + [rider] } else { old @riders }
  claim @offer == old @offer
  claim if is_widest(old @offer, old @riders, old @departure) {
    is_widest(@offer, @riders, @departure)
  }

  claim if result {
    every i in 1..old @stops.size {
      every j in i..old @stops.size { @detour <= (old self).detour_with(rider.journey, i, j) }
    }
  }

  Fit { insertion, departure } = @fit(rider.journey, now) else return false
  (i, j) = (insertion.pickup_before, insertion.drop_off_before)
  (pickup, drop_off) = (rider.pickup(), rider.drop_off())

  spec longer = inserted(@stops, i, pickup, j, drop_off)
  proof itinerary.cost_is_added_length(@stops, i, pickup, j, drop_off)
  proof filter_inserted(@stops, i, pickup, j, drop_off, stop => stop.purpose is :waypoint)
  prove every one in @riders + [rider] {
    longer.filter(stop => stop.is_for(one.ride)) == [one.pickup(), one.drop_off()]
  } by {
    filter_inserted(@stops, i, pickup, j, drop_off, stop => stop.is_for(one.ride))
  }

  @stops = @stops[..i] + [pickup] + @stops[i..j] + [drop_off] + @stops[j..]
  @detour += insertion.added
  @departure = departure
  @riders.push(rider)
  true
}

// Takes a rider and their stops out. The other stops keep their order.
pub fn Car.unseat(edit self, ride: Str, now: Moment) {
  claim @riders == (old @riders).filter(rider => rider.ride != ride)
  claim @offer == old @offer

  // Nobody's leaving makes the drive longer.
  claim @detour <= old @detour

  // A car that has set off stays so.
  claim if (old @departure).latest < now { @departure == old @departure }

  // One that hasn't gets back the times that only this rider ruled out.
  claim if now <= (old @departure).latest { is_widest(@offer, @riders, @departure) }

  riders = @riders.filter(rider => rider.ride != ride)
  stops = @stops.filter(stop => not stop.is_for(ride))

  proof itinerary.fewer_stops_are_no_longer(@stops, stop => not stop.is_for(ride))
  proof itinerary.fewer_stops_are_no_longer(stops, stop => stop.purpose is :waypoint)
  proof filter_twice(@stops, stop => not stop.is_for(ride), stop => stop.purpose is :waypoint)
  prove every one in riders {
    stops.filter(stop => stop.is_for(one.ride)) == [one.pickup(), one.drop_off()]
  } by {
    filter_twice(@stops, stop => not stop.is_for(ride), stop => stop.is_for(one.ride))
  }

  detour = Int(measure(stops) - measure(@offer.usual_stops()))

  // A car that has set off mustn't be offered again, as it could be if its window grew.
  departure = if @departure.has_passed(now) {
    @departure
  } else {
    widest(@offer, riders, @departure)
  }

  self = Car { offer: @offer, riders, stops, detour, departure }
}

// Gives the car a new total of seats and a new detour limit, unless its riders already use more.
pub fn Car.set_limits(edit self, seats: Seats, max_detour: DetourLimit) {
  claim succeeds == (old @riders.size <= seats and old @detour <= max_detour)
  claim if fails { identical(self, old self) }
  claim if succeeds {
    identical(self, Car { ..old self, offer: Offer { ..old @offer, seats, max_detour } })
  }

  if seats < @riders.size { fail InUse.seats }
  if max_detour < @detour { fail InUse.detour }
  @offer = Offer { ..@offer, seats, max_detour }
}

// What a car's riders use more of than its driver would now give.
pub type InUse = seats | detour

// Each end of the window is someone's own limit, so no time that suits them all is left out.
spec fn is_widest(offer: Offer, riders: [Rider], window: Window) -> Bool {
  (window.earliest == offer.window.earliest
      or any rider in riders { window.earliest == rider.journey.window.earliest })
    and (window.latest == offer.window.latest
      or any rider in riders { window.latest == rider.journey.window.latest })
}

// All of the times that suit the driver and the riders, given some that do.
fn widest(offer: Offer, riders: [Rider], agreed: Window) -> Window {
  require offer.window.includes(agreed)
  require every rider in riders { rider.journey.window.includes(agreed) }
  claim offer.window.includes(result)
  claim every rider in riders { rider.journey.window.includes(result) }
  claim is_widest(offer, riders, result)

  var window = offer.window
  for rider in riders {
    window = window.shared_with(rider.journey.window) else panic("both include what was agreed")
  }

  window
}
