// The mail that tells a side to come and look. A job is saved in the same change as its move, so a
// crash loses none. No mail has any terms, counts, amounts or notes in it.
import error
import json { Json }
import smtp
import server/backend { Tx }
import server/jobs
import server/mail
import ../share/deal { Side }
import ../share/plain
import ./account
import ./mail_settings { Mailer }
import ./roles
import ./state { database, State }
import ./talks

pub type News =
  | new_offer
  | accepted
  | declined
  | booked_elsewhere
  | taken_down
  | declined_for_good
  | declined_your_last
  | statement_sent
  | statement_confirmed
  | statement_disputed

data Notice { recipient_id: Text, news: News, run_id: Text, company_id: Text }

Notice is Json { is_saved = true }

data Notices {}

Notices is jobs.Queue {
  name = "notices"
  Value = Notice
}

// Tells one side of a company's talks. For the house, that's each of its people.
pub fn tell(edit tx: Tx, side: Side, news: News, run_id: Str, company_id: Str) {
  // The rules look at these after a move has been announced.
  claim (tx.user_id, tx.now) == (old tx.user_id, old tx.now)
  claim identical(tx.members, old tx.members)

  recipients: List<Text> = match side {
    :company => [company_id]
    :house => tx.members.list().items.filter(it => roles.is_house(it.role)).map(it => it.id)
  }

  for recipient_id in recipients {
    Notices {}.add(edit tx, recipient_id, Notice { recipient_id, news, run_id, company_id })
  }
}

// Tells each company that made an offer for a run, unless it has booked it, that the run has gone.
pub fn tell_bidders(db: State, edit tx: Tx, news: News, run_id: Str) {
  for key in db.talks.all().under(run_id).keys() {
    if db.bookings.get(run_id) != some(key.1) { tell(edit tx, :company, news, run_id, key.1) }
  }
}

// Sends notices until the server stops. account_mail.stet logs what's wrong with the settings.
pub fn send_queued() {
  mailer = mail_settings.mailer() catch _ { return }
  site_url = mail_settings.site_url() catch _ { return }
  Notices {}.run_calls(database, :one_peer, job => send(mailer, site_url, job.value))
}

fn send(mailer: Mailer, site_url: Href, notice: Notice) {
  // Someone may have been disabled or demoted since the move.
  member = database.members().get(notice.recipient_id) else return
  side = talks.side_of(member.id, member.role, notice.company_id) else return
  if member.disabled or member.invited { return }

  address = smtp.Address.parse_international(member.name)
    else fail jobs.give_up(error.other("a member's address isn't valid"))
  sentence = describe(database.state(), notice, side)
  link: Href = match side {
    :company => "{site_url}/runs/{notice.run_id}"
    :house => "{site_url}/runs/{notice.run_id}/with/{notice.company_id}"
  }

  message = smtp.Mail {
    sender: smtp.Mailbox { name: "Flat Fee or Door Split", address: mailer.sender },
    to: [smtp.Mailbox { name: "", address }],
    subject: subject(notice.news),
    text: "{sentence}\n\n{link}\n",
  }

  with mail.Transport = mailer.relay { jobs.require_sent(mail.try_send("", message)) }
}

table subject(news: News) -> Str {
  :new_offer                       => "You have a new offer"
  :accepted                        => "Your offer was accepted"
  :declined or :declined_for_good  => "Your offer was declined"
  :declined_your_last              => "Your offer was declined"
  :booked_elsewhere or :taken_down => "A run is no longer open"
  :statement_sent                  => "You have a statement to check"
  :statement_confirmed             => "Your statement was confirmed"
  :statement_disputed              => "Your statement was disputed"
}

fn describe(db: State, notice: Notice, reader: Side) -> Text {
  run = db.runs.get(notice.run_id) else panic("a run is never removed")
  title = plain.one_line(run.listing.title)
  them: Text = if reader is :house { account.name_of(db, notice.company_id) } else { "The house" }
  match notice.news {
    :new_offer => "{them} has sent you an offer for “{title}”."
    :accepted => "{them} has accepted your offer, and “{title}” is booked."
    :declined => "{them} has declined your offer for “{title}”. You can send another."
    :declined_your_last => "{them} has declined your offer for “{title}”. You have none left, so the next move is theirs."
    :declined_for_good =>
      "{them} has declined your offer for “{title}”, which ends the negotiation."
    :booked_elsewhere => "Another company has booked “{title}”."
    :taken_down => "The house has taken down “{title}”."
    :statement_sent => "The house has sent you a statement for “{title}”."
    :statement_confirmed => "{them} has confirmed your statement for “{title}”."
    :statement_disputed => "{them} has disputed your statement for “{title}”."
  }
}
