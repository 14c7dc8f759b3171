// A team messaging service that can fold one workspace into another. Any number of copies can share
// the database. NOTES.md has the rules that must always hold, and README.md says what checks each.
import cores
import settings
import smtp
import system
import server/config
import server/db { Db }
import server/http
import server/mail
import server/session
import server/session_sql
import ./access
import ./accounts
import ./reports
import ./channels
import ./database
import ./invitations
import ./merge_rows
import ./merges
import ./messages
import ./offers
import ./reviews
import ./workspaces

// A merge needs both owners, whichever route makes it. An offer is only saved for a caller who was
// found, in the same transaction, to own the workspace that's offered.
claim before access.save_offer(_, incoming_id, _, _) inside db.change {
  any access.find_viewer(_, _, _) returned viewer {
    viewer.workspace_id == incoming_id and viewer.role == :owner
  }
}

// And a merge is only saved in the transaction in which the host's owner accepted that offer.
claim before merge_rows.save(_, agreement, _, _) inside db.change {
  any access.accept_offer(_, _, _) returned agreed {
    agreed.host_id == agreement.host_id and agreed.incoming_id == agreement.incoming_id
  }
}

// The plan that's saved is the one whose version and approval were checked.
claim before merge_rows.save(_, _, _, plan) inside db.change {
  any merges.agreed_draft(_, _, _) returned draft { identical(draft.plan, plan) }
}

// No merge can miss an offer. Its host was found to be there once merges of it were held off.
claim before access.save_offer(_, _, host_id, _) inside db.change {
  last access.hold_off_merges(_, id) returned _
    and id == host_id
    and after access.hold_off_merges(_, _) returned _ {
      any access.find_workspace(_, _) returned found { found == host_id }
    }
}

fn add_routes(edit router: http.Router<Text>) {
  accounts.add_routes(edit router)
  workspaces.add_routes(edit router)
  invitations.add_routes(edit router)
  channels.add_routes(edit router)
  messages.add_routes(edit router)
  offers.add_routes(edit router)
  reviews.add_routes(edit router)
  merges.add_routes(edit router)
  reports.add_routes(edit router)
  router.health("/healthz", () => true)
}

fn mail_relay() -> mail.Relay {
  if settings.has("SMTP_LOGIN") { return mail.relay("SMTP").with_login_from_env("SMTP_LOGIN") }
  mail.relay("SMTP")
}

fn main() {
  system.private_file_modes()  // so that this machine's other users can't read what it saves
  host = settings.host("HOST") else "127.0.0.1"
  port = settings.port("PORT") else 8080
  sender = smtp.Address.parse(Env.get("MAIL_FROM") else "")
    else fail config.invalid("MAIL_FROM", "it has to be the address that mail is sent from")

  // Check the settings first, since a migration can't be undone.
  http_config = http.Config { max_body: 65_536 }
  http_config.validate(host)
  _ = mail_relay()

  // A workspace's writes take turns by its lock, which `access.Writer` takes. If transactions were
  // serializable instead, a long merge could be restarted by every message that's posted.
  var opened = db.open_from_settings(db.all_read_committed())
  opened.migrate<database.Migrations>()
  with Db = opened { db.transaction(tx => access.key_old_invitations(edit tx)) }
  session.bearer_only()

  cores.each(config.core_count(port), _ => {
    relay = mail_relay()
    with Db = opened, session.Sessions = session_sql.in_db() {
      http.serve(host, port, http_config, accounts.identify, http.json_errors, router => {
        add_routes(edit router)
        router.background(() => accounts.mail_codes(relay, sender))
      })
    }
  })
}
