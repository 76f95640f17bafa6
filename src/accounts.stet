// Joining, logging in and leaving. Joining takes a code that was mailed to a staff address, so
// everyone who is signed in has confirmed theirs.
import error
import json { Json }
import settings
import server/account
import server/email_codes
import server/http { Anyone, NoLimit, Request, Response, SignedIn }
import server/members
import server/password_reset
import server/saved_state { Draft }
import server/verbs { Verbs }
import ./mailer { Mailer }
import ./state { database }
import ./trips

// With these, the library refuses to save a member whose address is unconfirmed.
pub const options: members.Options = members.Options { names: :confirmed_emails }

// The employer's mail domains, in lower case.
pub type StaffDomains { names: List<Text> }

pub fn staff_domains_from_settings() -> StaffDomains {
  names = settings.list("STAFF_DOMAINS") else fail settings.invalid("STAFF_DOMAINS", "it isn't set")
  StaffDomains { names: names.map(name => name.lower_ascii()) }
}

pub fn add_routes(edit router: http.Router<Text>, mailer: Mailer) {
  from mailer

  router.write("POST /codes", request_code)
  router.write("POST /forgot", request_reset)
  router.write("POST /logout", log_out)

  // These hash a password, so they get a longer time limit.
  router.with(members.slow, group => {
    group.write("POST /join", join)
    group.write("POST /login", log_in)
    group.write("POST /reset", reset)
    group.write("DELETE /me", leave)
  })

  router.background(() => email_codes.send_codes(database, (address, code) => {
    mailer.send(
      address.as_str(),
      "Your carpool code",
      "To confirm your address, join with this code: {code}",
    )
  }))

  router.background(
    () => password_reset.send_codes(database, goes_to_name: true, (member, code) => {
      mailer.send(
        member.name,
        "Reset your carpool password",
        "To choose a new password, use this code: {code}",
      )
    })
  )

  members.on_removed(edit router, database, trips.remove_all)
}

data CodeRequest is Json { email: Text }

// The library limits this and the other public routes itself.
fn request_code(_: Anyone<NoLimit>, request: Request, wanted: CodeRequest) -> Response {
  (_, domain) = wanted.email.cut('@')
  if not (domain is some(name)
      and settings.Given<StaffDomains>.get().names.has(name.lower_ascii())) {
    fail error.forbidden("Use your work address.", code: "not_staff")
  }

  email_codes.request(request, wanted.email, database)
  http.empty(202)
}

data Joining is Json { email: Text, password: account.Password, code: Text }

fn join(_: Anyone<NoLimit>, request: Request, form: Joining) -> Response {
  // This comes first, so that only an address's owner can learn whether it has an account.
  if not email_codes.is_valid(form.email, form.code, database) {
    fail error.forbidden("That code is wrong, or has expired.", code: "bad_code")
  }

  login = members.Login(form.email, form.password)
  members.sign_up_and_log_in(request, login, database, (Draft { tx, .. }, member) => {
    email_codes.confirm(edit tx, member.owner(), form.code, database)
    http.json_of(201, Account { email: member.name })
  })
}

data Account is Json { email: Text }
data Credentials is Json { email: Text, password: account.Password }

fn log_in(_: Anyone<NoLimit>, request: Request, form: Credentials) -> Response {
  login = members.Login(form.email, form.password)
  members.log_in(request, login, database, (_, member) => {
    http.json_of(200, Account { email: member.name })
  })
}

fn request_reset(_: Anyone<NoLimit>, request: Request, wanted: CodeRequest) -> Response {
  password_reset.request_code(request, wanted.email, database)
  http.empty(202)
}

// Its password is a Text so that it can be compared with the address. Never log or save it.
data Reset is Json { code: Text, password: Text }

fn reset(_: Anyone<NoLimit>, request: Request, form: Reset) -> Response {
  password_reset.finish(
    request,
    form.code,
    account.Password.new(form.password),
    database,
    (_, member) => {
      // The library refuses this when a member joins, but not here.
      if form.password.equals_no_case_ascii(member.name) {
        fail error.bad_request(
          "the password can't be the name that you sign in with",
          code: "bad_password",
        )
      }

      http.empty(204)
    },
  )
}

fn log_out(caller: SignedIn<Text>, request: Request) -> Response {
  members.log_out(request, caller, database)
}

// Ten minutes after logging in, a member has to send their password to do this.
fn leave(caller: SignedIn<Text>, request: Request) -> Response {
  password = account.password_if_sent(request)
  members.delete_account(request, caller, password, database, password_grace: 600s)
}
