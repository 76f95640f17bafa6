// A carpool service for one employer's staff. This is how its code is laid out:
// - Requests come to accounts.stet, drivers.stet, riders.stet, seat_counts.stet and
//   commutes/requests.stet. replies.stet and error_replies.stet answer them.
// - matching.stet and its parts pair rides with cars, and notices.stet mails what happened.
// - commutes/ makes, skips and removes the trips that repeat each week.
// - state.stet and its parts hold the stored data and its rules.
// - identity.stet says who a driver is.
//
// NOTES.md lists the rules that must always hold, and this is where each is kept. The guards run on
// every change, and are in state/trip_rules.stet and state/commute_rules.stet.
// - The detour, the seats and the order of the stops: the claims on `Car`, in car.stet.
// - One car for a trip, and only with its driver's say or as their regular: `guard_one_car`,
//   `guard_overlaps` and `guard_accepting`, with state/one_car_proof.stet.
// - A confirmed address: accounts.stet, where nobody can join without one.
// - Who sees where a rider is picked up: access.stet finds the rows, and views.stet and
//   notices.stet choose what's shown of them. privacy.stet proves that nothing else gets through.
// - A rider knows who has seen their pickup: `guard_asked`, and upgrade.stet for older rides.
// - An overdue proposal keeps no ride from another car: `search_again`, `fill_car` and
//   `fill_vacancies`, in matching/.
// - A regular gets any seat that their driver could give: `seat_regulars`, in
//   matching/regulars.stet, which `guard_regulars` checks.
// - A commute makes each day at most once: commutes/schedule.stet, which `guard_commutes` checks.
// - Only its driver changes a route, and its riders stay: matching/route_changes.stet, which
//   `guard_route_changes` checks.
// - No trip is still to set off on a day away: commutes/away.stet, which `guard_away` checks.
// - A driver hears of a regular who's seated at short notice: `seat_regular`, in
//   matching/regulars.stet.

import cores
import settings
import system
import server/auth
import server/config
import server/http
import server/jobs
import server/members
import server/saved_state
import ./accounts
import ./commutes/requests as commute_requests
import ./commutes/schedule
import ./commutes/warnings
import ./drivers
import ./error_replies
import ./mailer { Mailer }
import ./matching
import ./notices
import ./privacy
import ./riders
import ./seat_counts
import ./state { database }
import ./trips
import ./upgrade

fn add_routes(edit router: http.Router<Text>, mail: Mailer) {
  from mail

  accounts.add_routes(edit router, mail)
  drivers.add_routes(edit router)
  riders.add_routes(edit router)
  commute_requests.add_routes(edit router)
  seat_counts.add_routes(edit router)
  trips.remove_when_old(edit router)
  router.background(() => notices.send_all(mail))
  router.background(() => {
    jobs.when_due(database, state => state.rides.times(it => it.search_at), matching.search_again)
  })

  router.background(() => {
    jobs.when_due(
      database,
      state => state.vacancies.times(it => it.fill_at),
      matching.keep_filling_vacancies,
    )
  })

  router.background(() => {
    jobs.when_due(database, state => state.commutes.times(it => it.due_at), schedule.make_next)
  })

  router.background(() => {
    jobs.when_due(database, state => state.rides.times(it => it.warn_at), warnings.warn)
  })

  router.health("/healthz", () => true)
}

fn sign_in(request: http.SignInRequest) -> auth.SignIn<Text> {
  members.identify_caller(request, database.members())
}

// README.md lists the settings.
fn main() {
  system.private_file_modes()  // so that this machine's other users can't read what it saves
  host = settings.host("HOST") else "127.0.0.1"
  port = settings.port("PORT") else 8080

  http_config = http.Config {
    max_body: 65_536,
    logged_params: ["id"],  // The log shows each write's :id, so it mustn't be a secret.
  }

  // Check the settings first, since opening the data may upgrade it, and that can't be undone.
  http_config.validate(host)
  staff_domains = accounts.staff_domains_from_settings()
  _ = mailer.from_settings()

  with saved_state.Store = database.open(saved_state.Options { members: accounts.options }) {
    upgrade.run()
    cores.each(config.core_count(port), _ => {
      mail = mailer.from_settings()  // Each core has a relay of its own.
      with settings.Given = settings.give(staff_domains) {
        http.serve(
          host,
          port,
          http_config,
          sign_in,
          error_replies.respond,
          router => add_routes(edit router, mail),
          store: database.upkeep(),
        )
      }
    })
  }
}
