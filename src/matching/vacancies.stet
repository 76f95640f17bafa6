// Fills the room that overdue rides leave behind them, in all such cars at once.
part of matching

// Call this before a ride in line is given a car, since an overdue one leaves another.
fn note_vacancy(edit state: State, now: Moment, ride_id: Str) {
  if state.ride(ride_id).status is :proposed(proposal) {
    state.vacancies.put(proposal.route, Vacancy { fill_at: now + 1ms })
  }
}

// Each overdue ride that moves can make room for another, so one new seat may move them all. Other
// writers would wait for that, so a change walks the line this many times and leaves the rest. A
// walk stops once it has tried this many pairs of a ride and a car.
const walks_per_change = 12
const pairs_per_walk = 2_000

// Finds the oldest ride in line that a vacancy could take, moves it to its best car, and so on.
fn fill_vacancies(edit state: State, edit tx: Tx) {
  claim state.has_seats_of(old state)
  claim heeds_refusals(state, old state)
  claim gives_time(state, old state, tx.now)

  for _ in 0..walks_per_change {
    if state.vacancies.size() == 0 { return }
    match walk_line(edit state, tx.now) {
      :found(ride_id) => {
        note_vacancy(edit state, tx.now, ride_id)
        search(edit state, edit tx, ride_id)
      }
      :stopped_early => {}
      :nobody_fits => return
    }
  }
}

// A vacancy, with its route and that route's id.
data Opening { id: Text, route: Route, vacancy: Vacancy }

// If nobody fits, the vacancies have been removed. Otherwise the next walk goes on from this one.
type Walk = found(Text) | stopped_early | nobody_fits

// Looks for the oldest ride in line that any vacancy could take. All vacancies share the walk, and
// each remembers how far it got, so that none tries a ride twice in vain.
fn walk_line(edit state: State, now: Moment) -> Walk {
  claim identical(state, State { ..old state, vacancies: state.vacancies })

  openings = open_vacancies(edit state)
  var pairs_tried = 0
  var advanced = 0  // This many of the openings have got past a ride in this walk.
  for ride_id in rides_to_try(state, openings, now) {
    reached = openings.partition_point(it => it.vacancy.first <= ride_id)
    if reached == 0 { continue }
    ride = state.ride(ride_id)
    must_stop = pairs_tried >= pairs_per_walk
    if must_stop or openings[..reached].any(it => fits(ride, it.route, now)) {
      for Opening { id, vacancy, .. } in openings[..advanced] {
        state.vacancies.put(id, Vacancy { ..vacancy, first: ride_id })
      }

      return if must_stop { :stopped_early } else { :found(ride_id) }
    }

    // A car at another time costs next to nothing to try.
    window = ride.journey.window
    pairs_tried += openings[..reached].count(it => it.route.car.departure.overlaps(window))
    advanced = reached
  }

  for opening in openings { state.vacancies.remove(opening.id) }
  :nobody_fits
}

fn fits(ride: Ride, route: Route, now: Moment) -> Bool {
  route.car.fit(ride.journey, now) is not none and ride.may_ask(route)
}

// Removes the vacancies whose room has been taken, and returns the rest, furthest behind first.
fn open_vacancies(edit state: State) -> List<Opening> {
  var openings = List<Opening>()
  for (id, vacancy) in state.vacancies.all().to_list() {
    route = state.route(id)
    if open_seats(state, id, route.car) > 0 {
      openings.push(Opening { id, route, vacancy })
    } else {
      state.vacancies.remove(id)
    }
  }

  openings.sort_by(it => it.vacancy.first[..])
  openings
}

// The ids of the rides in line at about these cars' times, with the oldest request first.
fn rides_to_try(state: State, openings: [Opening], now: Moment) -> List<Text> {
  earliest = openings.map(it => it.route.car.departure.earliest).min() else return []
  latest = openings.map(it => it.route.car.departure.latest).max() else return []
  (first, last) = line_range(earliest, latest, now)
  var ids = state.rides.all_by(it => it.in_line_until).from(first).through(last).keys()
  ids.sort()
  ids
}

// Runs in the background for as long as there's a vacancy.
pub fn keep_filling_vacancies(edit state: State, edit tx: Tx, route_id: Str) {
  _ = state.vacancies.update(route_id, vacancy => { vacancy.fill_at = tx.now + 1ms })
  fill_vacancies(edit state, edit tx)
}
