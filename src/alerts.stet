// Tells a developer that their change has been flagged, since they may not look at the calendar
// again before they get up to make it. If it's running late, the supervisors are told too.
import error
import json { Json }
import smtp
import server/jobs
import server/mail
import server/members
import server/saved_state { Tx }
import ../share/clock
import ./account
import ./bookings
import ./flags
import ./mail_settings
import ./recipients { News }
import ./state { Change, State, database }

// Each person has a job and a mail of their own, so that a bad address holds up nobody else, and
// nobody sees another's. `rank` is the role that they were chosen in, and `others` has the ids of
// the rest who were queued for the same news.
data Alert { news: News, change_id: Text, to: Text = "", rank: Int = 0, others: List<Text> = [] }
Alert is Json { is_saved = true }

data FlagMail {}

FlagMail is jobs.Queue {
  name = "flag_mail"
  Value = Alert

  // An earlier release's job is just a change's id. It's for nobody, so it gets passed on.
  fn read(saved: jobs.SavedJson) -> Alert {
    if saved.text().starts_with("\{") {
      saved.read<Alert>()
    } else {
      Alert { news: :run_landed, change_id: saved.text() }
    }
  }
}

pub fn queue(edit tx: Tx, news: News, id: Str, change: Change) {
  add_jobs(edit tx, Alert { news, change_id: id }, change)
}

// Adds a job for each person who should get the alert, and isn't among its `others`.
fn add_jobs(edit tx: Tx, alert: Alert, change: Change) {
  people = recipients.of(alert.news, tx.members.list().items, change.owner_id)
  added = people.filter(person => not alert.others.has(person.id))
  for person in added {
    others = alert.others + added.map(it => it.id).filter(id => id != person.id)
    FlagMail {}.add(edit tx, person.id, Alert { ..alert, to: person.id, rank: person.role, others })
  }
}

// Sends the queued mail until the server stops.
pub fn send_queued() {
  FlagMail {}.run(database, :one_peer, job => send(job.value), pass_on)
}

type Outcome = sent | flag_has_gone | wrong_person

// People can leave or be given other roles while the relay is down.
fn pass_on(edit db: State, edit tx: Tx, alert: Alert, outcome: Outcome) {
  if outcome is :wrong_person and db.changes.get(alert.change_id) is some(change) {
    add_jobs(edit tx, alert, change)
  }
}

fn send(alert: Alert) -> Outcome {
  claim before mail.try_send(_, _) {
    last members.Members.get(_, _) returned some(member)
      and not member.disabled
      and not member.invited
  }

  (db, accounts) = (database.state(), database.members())
  change = db.changes.get(alert.change_id) else return :flag_has_gone
  now = clock.minute_of(Clock.now())
  packing = flags.clashes(db, change, now).map(run => bookings.packing_text(db, run))
  soonest = packing.first() else return :flag_has_gone
  people = recipients.of(alert.news, accounts.list().items, change.owner_id)
  person = accounts.get(alert.to) else return :wrong_person
  if person.role != alert.rank or not people.has(person) { return :wrong_person }

  address =
    smtp.Address.parse_international(person.name) else fail jobs.give_up(error.other("bad address"))
  mailer = mail_settings.mailer()
  link: Href = "{mail_settings.site_url()}/changes/{alert.change_id}"
  has_owner = recipients.is_developer(people, change.owner_id)
  Wording { subject, opening } = wording(db, alert.news, change, soonest, has_owner)
  more: Text = if packing.size > 1 {
    "\n\nMore packing overlaps it too. {packing[1..].join(" ")}"
  } else {
    ""
  }

  message = smtp.Mail {
    sender: smtp.Mailbox { name: "Quiet Hours", address: mailer.sender },
    to: [smtp.Mailbox { name: "", address }],
    subject,
    text: "{opening}{more}\n\n{link}\n",
  }

  with mail.Transport = mailer.relay { jobs.require_sent(mail.try_send("", message)) }
  :sent
}

data Wording { subject: Text, opening: Text }

// `soonest` says when the first run in the change's way is packing. `has_owner` is false if others
// stand in for its developer.
fn wording(db: State, news: News, change: Change, soonest: Str, has_owner: Bool) -> Wording {
  (title, owner) = (change.plan.title, account.name_of(db, change.owner_id))
  stand_in: Text = "{owner} can no longer look after it, so another developer has to"
  if news is :running_late {
    warning = "Its systems may not be fit for packing until it's marked installed or undone."
    handover: Text = if has_owner { "" } else { " {stand_in} finish it or undo it." }
    return Wording {
      subject: "A change is running late into packing",
      opening: "“{title}” is running late, and {owner} is working on it. {soonest} {warning}{handover}",
    }
  }

  advice: Text = match (has_owner, change.stage.is_under_way()) {
    (true, true) => "Finish it or undo it before then."
    (true, false) => "It can't be started until you move it."
    (false, true) => "{stand_in} finish it or undo it before then."
    (false, false) => "{stand_in} move it."
  }

  Wording {
    subject: "A packing run has landed on {if has_owner { "your" } else { "a" }} change",
    opening: "“{title}” is flagged. {soonest} {advice}",
  }
}
