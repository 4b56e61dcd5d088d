// Tells a developer that their change has been flagged, since they may not look at the calendar
// again before they get up to make it.
import error
import smtp
import server/jobs
import server/mail
import server/members
import server/saved_state { Tx }
import ../share/clock
import ./bookings
import ./flags
import ./mail_settings
import ./state { database }

// Each job holds a change's id.
data FlagMail {}
FlagMail is jobs.Queue { name = "flag_mail" }

pub fn queue(edit tx: Tx, id: Str, owner_id: Str) { FlagMail {}.add(edit tx, owner_id, id) }

// Sends the queued mail until the server stops.
pub fn send_queued() {
  FlagMail {}.run_calls(database, :one_peer, job => send(job.value))
}

// This sends nothing if the flag has gone by now, or if the developer has left.
fn send(id: Str) {
  claim before mail.try_send(_, _) {
    last members.Members.get(_, _) returned some(member) and not member.disabled
  }

  db = database.state()
  change = db.changes.get(id) else return
  now = clock.minute_of(Clock.now())
  packing = flags.clashes(db, change, now).map(run => bookings.packing_text(db, run))
  soonest = packing.first() else return
  owner = database.members().get(change.owner_id) else return
  if owner.disabled { return }

  address =
    smtp.Address.parse_international(owner.name) else fail jobs.give_up(error.other("bad address"))
  mailer = mail_settings.mailer()
  link: Href = "{mail_settings.site_url()}/changes/{id}"
  advice = if change.stage.is_under_way() {
    "Finish it or undo it before then."
  } else {
    "It can't be started until you move it."
  }

  others: Text = if packing.size > 1 {
    "\n\nMore packing overlaps it too. {packing[1..].join(" ")}"
  } else {
    ""
  }

  message = smtp.Mail {
    sender: smtp.Mailbox { name: "Quiet Hours", address: mailer.sender },
    to: [smtp.Mailbox { name: "", address }],
    subject: "A packing run has landed on your change",
    text: "“{change.plan.title}” is flagged. {soonest} {advice}{others}\n\n{link}\n",
  }

  with mail.Transport = mailer.relay { jobs.require_sent(mail.try_send("", message)) }
}
