// Emails that tell people when a request needs them. Each is queued in the change that causes it.
// It has the request's number and a link, and nothing that was written in the request.
import error
import json { Json }
import smtp
import server/backend { Tx }
import server/jobs
import server/mail
import ./custody { Custody, Step }
import ./mail_settings
import ./roles { Role }
import ./state { database, Request, State }

data Notice { user_id: Text, request_id: Text, subject: Text }
Notice is Json { is_saved = true }

data Notices {}

Notices is jobs.Queue {
  name = "notices"
  Value = Notice
}

pub fn tell_of_request(db: State, edit tx: Tx, id: Str, request: Request) {
  team_id = request.custody.holder
  tell(edit tx, db.agents_of(team_id), id, request, "new for {db.team_name(team_id)}")
}

pub fn tell_of_reply(db: State, edit tx: Tx, id: Str, request: Request) {
  is_askers = tx.user_id == request.asker_id
  readers: List<Text> = if is_askers {
    handlers(db, tx, request.custody)
  } else {
    [request.asker_id]
  }

  tell(edit tx, readers, id, request, "there's a new reply")
}

// Everyone who may be waiting for the asker's answer.
fn handlers(db: State, tx: Tx, held: Custody) -> List<Text> {
  deciders: List<Text> = match held.stage {
    :offered(team) => db.agents_of(team)
    :with_referee => referees(tx)
    :working | :resolved | :canceled => []
  }

  db.agents_of(held.holder) + deciders
}

// This is news even to the person whose change happened to save it.
pub fn tell_of_silence(db: State, edit tx: Tx, id: Str, request: Request) {
  holder = request.custody.holder
  news: Text = "an answer from {db.team_name(holder)} is overdue"
  tell_all(edit tx, db.agents_of(holder) + [copy request.asker_id], id, request, news)
}

// Tells of the latest step, but not to whoever made it. Nobody makes an expiry, so that's news even
// to the person whose change happened to save it.
pub fn tell_of_step(db: State, edit tx: Tx, id: Str, request: Request) {
  step = request.custody.steps.last() else return
  readers = audience(db, tx, request.asker_id, step).filter(it => it != step.user_id)
  tell_all(edit tx, readers, id, request, news_of(db, step))
}

fn audience(db: State, tx: Tx, asker_id: Text, step: Step) -> List<Text> {
  match step.event {
    :offered(team) => db.agents_of(team)
    :circled(_) => referees(tx) + [asker_id]
    :withdrawn => []
    :expired(team) => db.agents_of(step.holder) + db.agents_of(team)
    :accepted(_) => db.agents_of(step.holder) + [asker_id]
    :assigned(team) => db.agents_of(step.holder) + db.agents_of(team) + [asker_id]
    :resolved => [asker_id]
    :declined(_) | :canceled | :reopened => db.agents_of(step.holder)
    :called_referee | :reopened_for_referee => db.agents_of(step.holder) + referees(tx)
  }
}

fn referees(tx: Tx) -> List<Text> {
  tx.members.list().items.filter(it => it.role >= Role.referee.rank()).map(it => it.id)
}

fn news_of(db: State, step: Step) -> Text {
  holder = db.team_name(step.holder)
  match step.event {
    :offered(team) => "{holder} offered this request to {db.team_name(team)}"
    :circled(_) => "{holder} sent this request to the referee"
    :called_referee => "the asker called the referee"
    :withdrawn => "{holder} withdrew the offer"
    :accepted(team) => "{db.team_name(team)} accepted this request"
    :declined(team) => "{db.team_name(team)} declined this request"
    :expired(team) => "the offer expired, as {db.team_name(team)} didn't answer in time"
    :assigned(team) => "a referee assigned this request to {db.team_name(team)}"
    :resolved => "{holder} resolved this request"
    :canceled => "this request was canceled"
    :reopened | :reopened_for_referee => "this request was reopened"
  }
}

// Nobody is told of what they did themselves.
fn tell(edit tx: Tx, user_ids: [Text], request_id: Str, request: Request, news: Str) {
  tell_all(edit tx, user_ids.filter(id => id != tx.user_id), request_id, request, news)
}

fn tell_all(edit tx: Tx, user_ids: [Text], request_id: Str, request: Request, news: Str) {
  subject: Text =
    "{if request.is_urgent { "Urgent request" } else { "Request" }} #{request.number}: {news}"
  for user_id in Set.of(user_ids) {
    Notices {}.add(edit tx, user_id, Notice { user_id, request_id, subject })
  }
}

// Sends the notices until the server stops. One that fails is tried again later.
pub fn send_queued() {
  Notices {}.run_calls(database, :one_peer, job => send(job.value, job.idempotency_key))
}

fn send(notice: Notice, key: Str) {
  member = database.members().get(notice.user_id) else return
  if member.disabled { return }
  address =
    smtp.Address.parse_international(member.name) else fail jobs.give_up(error.other("bad address"))
  mailer = mail_settings.mailer()
  link: Href = "{mail_settings.site_url()}/requests/{notice.request_id}"
  message = smtp.Mail {
    sender: smtp.Mailbox { name: "Help desk", address: mailer.sender },
    to: [smtp.Mailbox { name: "", address }],
    subject: notice.subject,
    text: "{notice.subject}\n\n{link}\n",
  }

  with mail.Transport = mailer.relay { jobs.require_sent(mail.try_send(key, message)) }
}
