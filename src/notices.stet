// The mail that tells drivers and riders what has happened. Each is queued in the change that
// causes it. A job holds only ids, so its mail is written from the rows as they are when it's sent.
part older_notices

import json { Json }
import server/jobs
import server/members { Members }
import server/saved_state { Tx }
import ./geo { Point }
import ./mailer { Mailer }
import ./state { database, Proposal, Route, State }
import ./window { Window }

// Each has the ids of what it's about. `last_moment` is the latest that the car could have set off.
pub type Event =
  | proposed(route: Text, ride: Text)
  | left(route: Text, ride: Text)
  | joined_at_short_notice(route: Text, ride: Text)
  | confirmed(route: Text, ride: Text)
  | confirmed_at_short_notice(route: Text, ride: Text)
  | withdrawn(route: Text, ride: Text)
  | withdrawn_after_setting_off(route: Text, ride: Text, last_moment: Moment)
  | no_seat(ride: Text)
  | parted(Parting)

// The member who ended it, and the recipient's commute.
pub data Parting { by: Text, commute: Text }

// For this long after a car should have set off, its riders may still be waiting for it.
const riders_may_wait_for = 2h

pub data Notice { to: Text, event: Event }

pub Notice is Json {
  is_saved = true
  version = 2
  fn upgrade(take old: NoticeV1) -> Notice { Notice { to: old.to, event: old.event_with_ids() } }
}

pub data Notices {}

pub Notices is jobs.Queue {
  name = "notices"
  Value = Notice
}

// Call this while the recipient's route, ride or commute is still there.
pub fn queue(state: State, edit tx: Tx, take event: Event) {
  to = match event {
    :proposed(route, _) | :left(route, _) | :joined_at_short_notice(route, _) =>
      state.route(route).driver.id
    :confirmed(_, ride)
      | :confirmed_at_short_notice(_, ride)
      | :withdrawn(_, ride)
      | :withdrawn_after_setting_off(_, ride, _)
      | :no_seat(ride) => state.ride(ride).rider
    :parted(parting) => state.commute(parting.commute).owner.id
  }

  Notices {}.add(edit tx, to, Notice { to, event })
}

// Sends the queued mail until the server stops. A relay can be slow, so if a letter is out of date
// by the time that it would be taken, it's left for the next try to write again or drop.
pub fn send_all(mailer: Mailer) {
  Notices {}.run_calls(database, :one_peer, job => {
    address = database.members().get(job.value.to)?.name else return
    letter = write_now(job.value) else return
    mailer.send_if(address, letter.subject, letter.text, () => write_now(job.value) == letter)
  })
}

fn write_now(notice: Notice) -> Letter? {
  write(database.state(), database.members(), Clock.now(), notice)
}

pub data Letter { subject: Text, text: Text }

// Returns none if the notice is no longer true.
pub fn write(state: State, members: Members, now: Moment, notice: Notice) -> Letter? {
  Notice { to, event } = notice
  match event {
    :proposed(route, ride) => proposal(state, members, now, to, route, ride)
    :left(route, _) => rider_left(state, route)
    :joined_at_short_notice(route, ride) => regular_joined(state, members, now, to, route, ride)
    :confirmed(route, ride) | :confirmed_at_short_notice(route, ride) => {
      is_short_notice = event is :confirmed_at_short_notice(_, _)
      confirmation(state, members, now, to, route, ride, is_short_notice)
    }
    :withdrawn(_, ride) => withdrawal(state, now, ride)
    :withdrawn_after_setting_off(_, ride, last_moment) =>
      withdrawal_after_setting_off(state, now, ride, last_moment)
    :no_seat(ride) => warning(state, now, ride)
    :parted(parting) => parting_letter(state, members, to, parting)
  }
}

fn proposal(
  state: State,
  members: Members,
  now: Moment,
  to: Str,
  route_id: Str,
  ride_id: Str,
) -> Letter? {
  ride = try state.rides.get(ride_id)
  :proposed(Proposal { route, answer_by, .. }) = ride.status else return none
  if route != route_id { return none }
  Route { driver, car, .. } = state.route(route_id)
  if to != driver.id { panic("a proposal is mailed to the driver who is asked") }
  fit = try car.fit(ride.journey, now)
  rider = try members.get(ride.rider)
  path = "/routes/{route_id}/proposals/{ride_id}"
  text = """
    {rider.name} would like a ride from {place(ride.journey.pickup)} to {place(ride.journey.drop_off)}.
    It would add {fit.insertion.added} m to your route, for a detour of {car.detour + fit.insertion.added} m in all.
    You would set off {during(fit.departure)}.
    Please answer by {answer_by}. After that, the ride goes to another driver if there is one.

    To accept: POST {path}/accept
    To refuse: POST {path}/refuse
    """
  Letter { subject: "A colleague would like a ride", text }
}

fn rider_left(state: State, route_id: Str) -> Letter? {
  route = try state.routes.get(route_id)
  text = """
    A rider has left the car that you offered to drive {during(route.car.offer.window)}.

    For your stops as they are now: GET /routes/{route_id}
    """
  Letter { subject: "A rider has left your car", text }
}

fn regular_joined(
  state: State,
  members: Members,
  now: Moment,
  to: Str,
  route_id: Str,
  ride_id: Str,
) -> Letter? {
  ride = try state.rides.get(ride_id)
  if ride.seat() != route_id { return none }
  Route { driver, car, .. } = state.route(route_id)
  if to != driver.id { panic("a regular's pickup is mailed to their driver") }
  if car.departure.has_passed(now) { return none }
  rider = try members.get(ride.rider)
  text = """
    {rider.name} is your regular, and now has a seat from {place(ride.journey.pickup)} to {place(ride.journey.drop_off)}.
    You set off {during(car.departure)}.

    For your stops as they are now: GET /routes/{route_id}
    """
  Letter { subject: "A regular has joined your car", text }
}

fn confirmation(
  state: State,
  members: Members,
  now: Moment,
  to: Str,
  route_id: Str,
  ride_id: Str,
  is_short_notice: Bool,
) -> Letter? {
  ride = try state.rides.get(ride_id)
  if ride.seat() != route_id { return none }
  if to != ride.rider { panic("a confirmation is mailed to its rider") }
  route = state.route(route_id)
  if route.car.departure.has_passed(now) { return none }
  driver = try members.get(route.driver.id)
  as_regular = if state.is_regular(ride, route) {
    " You are their regular, so your commute's rides are confirmed in their car whenever they fit."
  } else {
    ""
  }

  caution = if is_short_notice and route.car.departure.earliest <= now {
    " The car may already have left, so check with your driver."
  } else {
    ""
  }

  text = """
    {driver.name} will take you from {place(ride.journey.pickup)} to {place(ride.journey.drop_off)}.{as_regular}
    The car sets off {during(route.car.departure)}. That may change within your own window, as others join or leave.{caution}

    For the latest: GET /rides/{ride_id}
    """
  Letter { subject: "Your ride is confirmed", text }
}

fn withdrawal(state: State, now: Moment, ride_id: Str) -> Letter? {
  ride = try state.rides.get(ride_id)
  if ride.status is :seated(_) | :departed { return none }  // They found another car.
  if ride.journey.window.has_passed(now) { return none }
  text = """
    The driver who was to take you {during(ride.journey.window)} has withdrawn.
    You'll get another mail if a new driver accepts you.

    For the latest: GET /rides/{ride_id}
    """
  Letter { subject: "Your driver has withdrawn", text }
}

fn withdrawal_after_setting_off(
  state: State,
  now: Moment,
  ride_id: Str,
  last_moment: Moment,
) -> Letter? {
  ride = try state.rides.get(ride_id)
  if now > last_moment + riders_may_wait_for { return none }
  text = """
    The driver who was to take you {during(ride.journey.window)} has withdrawn.
    If you weren't picked up, cancel this ride and ask again.

    To cancel: DELETE /rides/{ride_id}
    """
  Letter { subject: "Your driver has withdrawn", text }
}

fn warning(state: State, now: Moment, ride_id: Str) -> Letter? {
  ride = try state.rides.get(ride_id)
  if not ride.needs_car() or ride.journey.window.has_passed(now) { return none }
  text = """
    You have no seat yet for your ride {during(ride.journey.window)}.
    You'll get another mail if a driver takes you.

    For the latest: GET /rides/{ride_id}
    """
  Letter { subject: "You have no seat yet", text }
}

fn parting_letter(state: State, members: Members, to: Str, parting: Parting) -> Letter? {
  commute = try state.commutes.get(parting.commute)
  if to != commute.owner.id { panic("a parting is mailed to the commute's owner") }
  other = members.get(parting.by)?.name else "A colleague"
  news = match commute.plan {
    :driving(_) => "{other} is no longer your regular, and has left your cars that haven't set off."
    :riding(_) => "{other} no longer takes you as a regular. You keep the seats that you have."
  }

  text = """
    {news}

    For your regulars as they are now: GET /commutes/{parting.commute}
    """
  Letter { subject: "A regular has ended", text }
}

fn place(point: Point) -> Text {
  at = point.coordinates()
  "({at.lat.to_fixed(6)}, {at.lon.to_fixed(6)})"
}

fn during(window: Window) -> Text { "between {window.earliest} and {window.latest}" }
