// The mail that tells a team member or an organizer to come and look. It never has any of the
// riddle's words, since families share mailboxes and forward mail.
import error
import json { Json }
import smtp
import server/backend { Tx }
import server/jobs
import server/mail
import server/private_rows
import ./mail_settings { Mailer }
import ./roles
import ./state { database, State }

pub type News = envelope | hint | reminder | held

News is Json { is_saved = true }

data Notice { number: Int, relative_id: Text, news: News }

Notice is Json { is_saved = true }

data Notices {}

Notices is jobs.Queue {
  name = "notices"
  Value = Notice
}

// The mail is saved with the change that it's about, and sent afterward.
pub fn tell(edit tx: Tx, relative_ids: [Text], number: Int, news: News) {
  for relative_id in relative_ids {
    Notices {}.add(edit tx, relative_id, Notice { number, relative_id, news })
  }
}

pub fn tell_organizers(db: State, edit tx: Tx, number: Int, news: News) {
  organizer_ids = db.relatives.all().keys().filter(id => {
    tx.members.get(id) is some(account) and roles.is_organizer(account.role)
  })

  tell(edit tx, organizer_ids, number, news)
}

// This runs until the server stops. account_mail.stet logs what's wrong with the settings.
pub fn send_notices() {
  (mailer, site_url) = (mail_settings.mailer(), mail_settings.site_url()) catch _ { return }
  Notices {}.run_calls(database, :one_peer, job => send(mailer, site_url, job.value))
}

// If this fails, it's called again later.
fn send(mailer: Mailer, site_url: Href, notice: Notice) {
  // What's written depends on nothing but the kind of news and the riddle's number.
  claim before mail.try_send(_, sent) {
    sent.subject == subject_of(notice.news)
      and sent.text == text_of(site_url, notice.news, notice.number)
  }

  claim never uses private_rows.read_as

  account = database.members().get(notice.relative_id) else return
  if not is_still_news(database.state(), notice, account.role) { return }
  address = smtp.Address.parse_international(account.name)
    else fail jobs.give_up(error.other("bad address"))

  message = smtp.Mail {
    sender: smtp.Mailbox { name: "A Hundred Family Memories", address: mailer.sender },
    to: [smtp.Mailbox { name: "", address }],
    subject: subject_of(notice.news),
    text: text_of(site_url, notice.news, notice.number),
  }

  with mail.Transport = mailer.relay { jobs.require_sent(mail.try_send("", message)) }
}

// While a mail waits, its envelope may be opened or passed on, its riddle solved, or its reader
// removed.
fn is_still_news(db: State, notice: Notice, role: Int) -> Bool {
  Notice { number, relative_id, news } = notice
  riddle = db.riddles.get(number) else return false
  db.relatives.get(relative_id)?.standing == :joined and match news {
    :envelope | :hint => riddle.stage() == :in_play and riddle.is_held_by(relative_id)
    :reminder => riddle.stage() == :in_play
      and riddle.team.any(
        seat => seat.holder_id == relative_id and seat.is_reminded and not seat.is_opened
      )
    :held => roles.is_organizer(role) and db.bookings.get(number)?.is_held() == true
  }
}

fn text_of(site_url: Href, news: News, number: Int) -> Text {
  link: Href = if news == :held {
    "{site_url}/desk/{number}"
  } else {
    "{site_url}/riddles/{number}"
  }

  "{body_of(news, number)}\n\n{link}\n"
}

table subject_of(news: News) -> Str {
  :envelope => "There's an envelope for you"
  :hint     => "Your team has a hint"
  :reminder => "Your envelope is still sealed"
  :held     => "A riddle needs you"
}

fn body_of(news: News, number: Int) -> Text {
  match news {
    :envelope => "You've been dealt a clue to a family riddle. Open it, and meet your team:"
    :hint => "An organizer has sent your team a hint. Read it here:"
    :reminder => "Your envelope is still sealed, and your team needs its clue. Open it here:"
    :held => "Riddle {number} is held, since it can't have a team. It's tried again at 9:00 each day. See why:"
  }
}
