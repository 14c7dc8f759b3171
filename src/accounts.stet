// Signing up and signing in. An account can only be made with a code that was mailed to its
// address, and the address never changes. So an account's id stands for one verified address, in
// every workspace.
import error
import json { Json }
import smtp
import server/account
import server/auth
import server/db
import server/email_codes
import server/http { Anyone, NoLimit, Request, Response, SignedIn }
import server/jobs
import server/mail
import server/members
import server/members_sql
import server/rules
import server/verbs { Verbs }
import ./access

const accounts = members_sql.Accounts { options: members.Options { names: :confirmed_emails } }

// The library limits the rate of each of the public ones.
pub fn add_routes(edit router: http.Router<Text>) {
  router.write("POST /email-codes", request_code)
  router.write("DELETE /session", log_out)
  router.with(members.slow, group => {
    group.write("POST /accounts", sign_up)
    group.write("POST /session", log_in)
  })
}

pub fn identify(request: http.SignInRequest) -> auth.SignIn<Text> {
  members_sql.identify_caller(request, accounts)
}

pub type Email = Text where account.is_email(it), "must be an email address"

data CodeRequest is Json { email: Email }

fn request_code(_: Anyone<NoLimit>, request: Request, wanted: CodeRequest) -> Response {
  email_codes.request(request, wanted.email, accounts)
  http.empty(202)
}

data NewAccount is Json { email: Email, code: Text, password: account.Password }

fn sign_up(_: Anyone<NoLimit>, request: Request, new: NewAccount) -> Response {
  email = new.email.lower_ascii()

  // This comes first, so that only the address's owner can learn that it has an account.
  if not email_codes.is_valid(email, new.code, accounts) { fail error.forbidden(code: "bad_code") }

  members.sign_up_and_log_in(
    request,
    members.Login(email, new.password),
    accounts,
    (tx, member) => {
      email_codes.confirm(edit tx, member.owner(), new.code, accounts)
      tx.execute(
        "insert into {access.own_person(member.owner())} (id, email) values ({member.id}, {email})"
      )
      signed_in_as(member.id)
    },
  )
}

data Credentials is Json { email: Email, password: account.Password }

fn log_in(_: Anyone<NoLimit>, request: Request, given: Credentials) -> Response {
  login = members.Login(given.email, given.password)
  members.log_in(request, login, accounts, (_, member) => signed_in_as(member.id))
}

// The library adds the session's token.
fn signed_in_as(person: Str) -> Response {
  http.json(201, json.object().put("person", person).finish())
}

// Ending a session waits for all of that person's writes, so that none is saved afterward. A merge
// is one of those, and mustn't be waited for, so this can't be the library's `members.log_out`.
fn log_out(caller: SignedIn<Text>, request: Request) {
  me = caller.owner()
  sessions = members_sql.list_sessions(request, rules.caller(caller), accounts)
  current = sessions.first_where(session => session.is_current)
    else fail error.new(401, "sign in to do this")

  // With the check, this would count as one of those writes, and two would wait for each other.
  db.skip_caller_check(() => db.transaction(tx => {
    access.hold_off_own_merges(edit tx, me)
    members.end_session(edit tx, me.id, current.id, accounts)
  }))
}

// Runs until the server stops.
pub fn mail_codes(relay: mail.Relay, sender: smtp.Address) {
  email_codes.send_codes(accounts, (address, code) => {
    jobs.require_sent(mail.try_send_smtp(relay, "", smtp.Mail {
      sender: smtp.Mailbox { name: "", address: sender },
      to: [smtp.Mailbox { name: "", address }],
      subject: "Verify your email address",
      text: "{code}\n\nUse that code within an hour to sign up. If you didn't ask for it, ignore it.\n",
    }))
  })
}
