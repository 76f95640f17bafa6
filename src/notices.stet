// The mail that tells drivers and riders what has happened. Each is queued in the change that
// causes it. A job holds only ids, so its mail is written from the rows as they are when it's sent.
import json { Json }
import server/jobs
import server/members { Members }
import server/saved_state { Tx }
import ./geo { Point }
import ./mailer { Mailer }
import ./state { database, Proposal, Route, State }
import ./window { Window }

// The driver is told that a ride is proposed, or that a rider has left. The rider is told that
// their seat is confirmed, that the route has been withdrawn, or that they still have no seat. A
// late withdrawal has the last moment at which its car could have set off. Either is told that the
// other has ended a regular. When a regular is seated at short notice, the driver gets
// `joined_late` and the rider `confirmed_late`.
pub type Event =
  | proposed
  | left
  | joined_late
  | confirmed
  | confirmed_late
  | withdrawn
  | withdrawn_late(Moment)
  | no_seat
  | parted(Parting)

// The member who ended it, and the recipient's commute.
pub data Parting { by: Text, commute: Text }

// For this long after a car should have set off, its riders may still be waiting for it.
const late_withdrawal_matters_for = 2h

// `route` or `ride` is "" if the event has none.
pub data Notice { to: Text, event: Event, route: Text, ride: Text }
Notice is Json { is_saved = true }

pub data Notices {}

pub Notices is jobs.Queue {
  name = "notices"
  Value = Notice
}

// Call this while the route is still there, and the ride too if the mail is for its rider.
pub fn queue(state: State, edit tx: Tx, event: Event, route: Str, ride: Str) {
  to = match event {
    :proposed | :left | :joined_late => state.route(route).driver
    :confirmed | :confirmed_late | :withdrawn | :withdrawn_late(_) | :no_seat =>
      state.ride(ride).rider
    :parted(parting) => state.commute(parting.commute).owner
  }

  Notices {}.add(edit tx, to, Notice { to, event, route, ride })
}

// Sends the queued mail until the server stops. A relay can be slow, so if a letter is out of date
// by the time that it would be taken, it's left for the next try to write again or drop.
pub fn send_all(mailer: Mailer) {
  Notices {}.run_calls(database, :one_peer, job => {
    address = database.members().get(job.value.to)?.name else return
    letter = write_now(job.value) else return
    mailer.send_if(address, letter.subject, letter.text, () => write_now(job.value) == letter)
  })
}

fn write_now(notice: Notice) -> Letter? {
  write(database.state(), database.members(), Clock.now(), notice)
}

pub data Letter { subject: Text, text: Text }

// Returns none if the notice is no longer true.
pub fn write(state: State, members: Members, now: Moment, notice: Notice) -> Letter? {
  match notice.event {
    :proposed => proposal(state, members, now, notice)
    :left => rider_left(state, notice)
    :joined_late => regular_joined(state, members, now, notice)
    :confirmed | :confirmed_late => confirmation(state, members, now, notice)
    :withdrawn => withdrawal(state, now, notice)
    :withdrawn_late(last_moment) => late_withdrawal(state, now, notice, last_moment)
    :no_seat => warning(state, now, notice)
    :parted(parting) => parting_letter(state, members, notice.to, parting)
  }
}

fn proposal(state: State, members: Members, now: Moment, notice: Notice) -> Letter? {
  ride = try state.rides.get(notice.ride)
  :proposed(Proposal { route, answer_by, .. }) = ride.status else return none
  if route != notice.route { return none }
  Route { driver, car, .. } = state.route(notice.route)
  if notice.to != driver { panic("a proposal is mailed to the driver who is asked") }
  fit = try car.fit(ride.journey, now)
  rider = try members.get(ride.rider)
  path = "/routes/{notice.route}/proposals/{notice.ride}"
  text = """
    {rider.name} would like a ride from {place(ride.journey.pickup)} to {place(ride.journey.drop_off)}.
    It would add {fit.insertion.added} m to your route, for a detour of {car.detour + fit.insertion.added} m in all.
    You would set off {during(fit.departure)}.
    Please answer by {answer_by}. After that, the ride goes to another driver if there is one.

    To accept: POST {path}/accept
    To refuse: POST {path}/refuse
    """
  Letter { subject: "A colleague would like a ride", text }
}

fn rider_left(state: State, notice: Notice) -> Letter? {
  route = try state.routes.get(notice.route)
  text = """
    A rider has left the car that you offered to drive {during(route.car.offer.window)}.

    For your stops as they are now: GET /routes/{notice.route}
    """
  Letter { subject: "A rider has left your car", text }
}

fn regular_joined(state: State, members: Members, now: Moment, notice: Notice) -> Letter? {
  ride = try state.rides.get(notice.ride)
  if ride.seat() != notice.route { return none }
  Route { driver, car, .. } = state.route(notice.route)
  if notice.to != driver { panic("a regular's pickup is mailed to their driver") }
  if car.departure.has_passed(now) { return none }
  rider = try members.get(ride.rider)
  text = """
    {rider.name} is your regular, and now has a seat from {place(ride.journey.pickup)} to {place(ride.journey.drop_off)}.
    You set off {during(car.departure)}.

    For your stops as they are now: GET /routes/{notice.route}
    """
  Letter { subject: "A regular has joined your car", text }
}

fn confirmation(state: State, members: Members, now: Moment, notice: Notice) -> Letter? {
  ride = try state.rides.get(notice.ride)
  if ride.seat() != notice.route { return none }
  if notice.to != ride.rider { panic("a confirmation is mailed to its rider") }
  route = state.route(notice.route)
  if route.car.departure.has_passed(now) { return none }
  driver = try members.get(route.driver)
  as_regular = if state.is_regular(ride, route) {
    " You are their regular, so your commute's rides are confirmed in their car whenever they fit."
  } else {
    ""
  }

  caution = if notice.event is :confirmed_late and route.car.departure.earliest <= now {
    " The car may already have left, so check with your driver."
  } else {
    ""
  }

  text = """
    {driver.name} will take you from {place(ride.journey.pickup)} to {place(ride.journey.drop_off)}.{as_regular}
    The car sets off {during(route.car.departure)}. That may change within your own window, as others join or leave.{caution}

    For the latest: GET /rides/{notice.ride}
    """
  Letter { subject: "Your ride is confirmed", text }
}

fn withdrawal(state: State, now: Moment, notice: Notice) -> Letter? {
  ride = try state.rides.get(notice.ride)
  if ride.status is :seated(_) | :departed { return none }  // They found another car.
  if ride.journey.window.has_passed(now) { return none }
  text = """
    The driver who was to take you {during(ride.journey.window)} has withdrawn.
    You'll get another mail if a new driver accepts you.

    For the latest: GET /rides/{notice.ride}
    """
  Letter { subject: "Your driver has withdrawn", text }
}

fn late_withdrawal(state: State, now: Moment, notice: Notice, last_moment: Moment) -> Letter? {
  ride = try state.rides.get(notice.ride)
  if now > last_moment + late_withdrawal_matters_for { return none }
  text = """
    The driver who was to take you {during(ride.journey.window)} has withdrawn.
    If you weren't picked up, cancel this ride and ask again.

    To cancel: DELETE /rides/{notice.ride}
    """
  Letter { subject: "Your driver has withdrawn", text }
}

fn warning(state: State, now: Moment, notice: Notice) -> Letter? {
  ride = try state.rides.get(notice.ride)
  if not ride.needs_car() or ride.journey.window.has_passed(now) { return none }
  text = """
    You have no seat yet for your ride {during(ride.journey.window)}.
    You'll get another mail if a driver takes you.

    For the latest: GET /rides/{notice.ride}
    """
  Letter { subject: "You have no seat yet", text }
}

fn parting_letter(state: State, members: Members, to: Str, parting: Parting) -> Letter? {
  commute = try state.commutes.get(parting.commute)
  if to != commute.owner { panic("a parting is mailed to the commute's owner") }
  other = members.get(parting.by)?.name else "A colleague"
  news = match commute.plan {
    :driving(_) => "{other} is no longer your regular, and has left your cars that haven't set off."
    :riding(_) => "{other} no longer takes you as a regular. You keep the seats that you have."
  }

  text = """
    {news}

    For your regulars as they are now: GET /commutes/{parting.commute}
    """
  Letter { subject: "A regular has ended", text }
}

fn place(point: Point) -> Text {
  at = point.coordinates()
  "({at.lat.to_fixed(6)}, {at.lon.to_fixed(6)})"
}

fn during(window: Window) -> Text { "between {window.earliest} and {window.latest}" }
