// Tells a developer that their change has been flagged, since they may not look at the calendar
// again before they get up to make it.
import error
import json { Json }
import smtp
import server/jobs
import server/mail
import server/members
import server/saved_state { Tx }
import ../share/clock
import ./account
import ./bookings
import ./flags
import ./mail_settings
import ./recipients
import ./state { Change, State, database }

// Each person has a job and a mail of their own, so that a bad address holds up nobody else, and
// nobody sees another's. `others` has the ids of the rest who were queued for the same news.
data Alert { change_id: Text, to: Text = "", others: List<Text> = [] }
Alert is Json { is_saved = true }

data FlagMail {}

FlagMail is jobs.Queue {
  name = "flag_mail"
  Value = Alert

  // An earlier release's job is just a change's id. It's for nobody, so it gets passed on.
  fn read(saved: jobs.SavedJson) -> Alert {
    if saved.text().starts_with("\{") {
      saved.read<Alert>()
    } else {
      Alert { change_id: saved.text() }
    }
  }
}

pub fn queue(edit tx: Tx, id: Str, change: Change) {
  add_jobs(edit tx, Alert { change_id: id }, change)
}

// Adds a job for each person who should get the alert, and isn't among its `others`.
fn add_jobs(edit tx: Tx, alert: Alert, change: Change) {
  people = recipients.looking_after(tx.members.list().items, change.owner_id)
  ids = people.map(person => person.id).filter(id => not alert.others.has(id))
  for to in ids {
    others = alert.others + ids.filter(id => id != to)
    FlagMail {}.add(edit tx, to, Alert { ..alert, to, others })
  }
}

// Sends the queued mail until the server stops.
pub fn send_queued() {
  FlagMail {}.run(database, :one_peer, job => send(job.value), pass_on)
}

type Outcome = sent | flag_has_gone | wrong_person

// People can leave or be given other roles while the relay is down.
fn pass_on(edit db: State, edit tx: Tx, alert: Alert, outcome: Outcome) {
  if outcome is :wrong_person and db.changes.get(alert.change_id) is some(change) {
    add_jobs(edit tx, alert, change)
  }
}

fn send(alert: Alert) -> Outcome {
  claim before mail.try_send(_, _) {
    last members.Members.get(_, _) returned some(member)
      and not member.disabled
      and not member.invited
  }

  (db, accounts) = (database.state(), database.members())
  change = db.changes.get(alert.change_id) else return :flag_has_gone
  now = clock.minute_of(Clock.now())
  packing = flags.clashes(db, change, now).map(run => bookings.packing_text(db, run))
  soonest = packing.first() else return :flag_has_gone
  people = recipients.looking_after(accounts.list().items, change.owner_id)
  person = accounts.get(alert.to) else return :wrong_person
  if not people.has(person) { return :wrong_person }

  address =
    smtp.Address.parse_international(person.name) else fail jobs.give_up(error.other("bad address"))
  mailer = mail_settings.mailer()
  link: Href = "{mail_settings.site_url()}/changes/{alert.change_id}"
  (subject, advice) = wording(db, change, is_owner: person.id == change.owner_id)
  more: Text = if packing.size > 1 {
    "\n\nMore packing overlaps it too. {packing[1..].join(" ")}"
  } else {
    ""
  }

  message = smtp.Mail {
    sender: smtp.Mailbox { name: "Quiet Hours", address: mailer.sender },
    to: [smtp.Mailbox { name: "", address }],
    subject,
    text: "“{change.plan.title}” is flagged. {soonest} {advice}{more}\n\n{link}\n",
  }

  with mail.Transport = mailer.relay { jobs.require_sent(mail.try_send("", message)) }
  :sent
}

// Returns the mail's subject, and what its reader should do.
fn wording(db: State, change: Change, is_owner: Bool) -> (Text, Text) {
  is_under_way = change.stage.is_under_way()
  if is_owner {
    advice = if is_under_way {
      "Finish it or undo it before then."
    } else {
      "It can't be started until you move it."
    }

    return ("A packing run has landed on your change", advice)
  }

  step = if is_under_way { "finish it or undo it before then" } else { "move it" }
  owner = account.name_of(db, change.owner_id)
  (
    "A packing run has landed on a change",
    "{owner} can no longer look after it, so another developer has to {step}.",
  )
}
