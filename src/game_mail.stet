// The mail that tells a team member to come and look. It never has any of the riddle's words, since
// families share mailboxes and forward mail.
import error
import json { Json }
import smtp
import server/backend { Tx }
import server/jobs
import server/mail
import ./mail_settings { Mailer }
import ./state { database, State }

pub type News = envelope | hint

News is Json { is_saved = true }

data Notice { number: Int, relative_id: Text, news: News }

Notice is Json { is_saved = true }

data Notices {}

Notices is jobs.Queue {
  name = "notices"
  Value = Notice
}

// The mail is saved with the change that it's about, and sent afterward.
pub fn tell(edit tx: Tx, relative_ids: [Text], number: Int, news: News) {
  for relative_id in relative_ids {
    Notices {}.add(edit tx, relative_id, Notice { number, relative_id, news })
  }
}

// This runs until the server stops. account_mail.stet logs what's wrong with the settings.
pub fn send_notices() {
  (mailer, site_url) = (mail_settings.mailer(), mail_settings.site_url()) catch _ { return }
  Notices {}.run_calls(database, :one_peer, job => send(mailer, site_url, job.value))
}

// If this fails, it's called again later.
fn send(mailer: Mailer, site_url: Href, notice: Notice) {
  if not is_still_news(database.state(), notice) { return }
  account = database.members().get(notice.relative_id) else return
  address = smtp.Address.parse_international(account.name)
    else fail jobs.give_up(error.other("bad address"))

  link: Href = "{site_url}/riddles/{notice.number}"
  message = smtp.Mail {
    sender: smtp.Mailbox { name: "A Hundred Family Memories", address: mailer.sender },
    to: [smtp.Mailbox { name: "", address }],
    subject: subject_of(notice.news),
    text: "{body_of(notice.news)}\n\n{link}\n",
  }

  with mail.Transport = mailer.relay { jobs.require_sent(mail.try_send("", message)) }
}

// While a mail waits, its envelope may be passed on, or its riddle solved.
fn is_still_news(db: State, notice: Notice) -> Bool {
  riddle = db.riddles.get(notice.number) else return false
  riddle.stage() == :in_play
    and riddle.is_held_by(notice.relative_id)
    and db.relatives.get(notice.relative_id)?.standing == :joined
}

table subject_of(news: News) -> Str {
  :envelope => "There's an envelope for you"
  :hint     => "Your team has a hint"
}

table body_of(news: News) -> Str {
  :envelope => "You've been dealt a clue to a family riddle. Open it, and meet your team:"
  :hint     => "An organizer has sent your team a hint. Read it here:"
}
