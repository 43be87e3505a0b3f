// Writes and sends the email for each notice. None has a mailing address or an asker's message in
// it, so the reader signs in to see those.
import error
import smtp
import time
import unicode
import server/jobs { Queue }
import server/mail
import ./account
import ./mail_settings { Mailer }
import ./notices { News, Notice, Notices }
import ./state { State, database }

data Letter { member_id: Text, subject: Text, text: Text }

// Runs until the server stops. If mail isn't set up, which account_mail logs, notices are dropped,
// so that stale ones don't all go out on the day that it is.
pub fn send_notices() {
  (mailer, site_url) = (mail_settings.mailer(), mail_settings.site_url()) catch _ {
    return Notices {}.run_calls(database, :one_peer, _ => {})
  }

  Notices {}.run_calls(database, :one_peer, job => send(mailer, site_url, job.value))
}

fn send(mailer: Mailer, site_url: Href, notice: Notice) {
  letter = write(database.state(), site_url, notice) else return
  member = database.members().get(letter.member_id) else return
  if member.disabled { return }
  address =
    smtp.Address.parse_international(member.name) else fail jobs.give_up(error.other("bad address"))
  message = smtp.Mail {
    sender: smtp.Mailbox { name: "The Last Few Seeds", address: mailer.sender },
    to: [smtp.Mailbox { name: "", address }],
    subject: letter.subject,
    text: letter.text,
  }

  with mail.Transport = mailer.relay { jobs.require_sent(mail.try_send("", message)) }
}

// Returns none if the notice has been overtaken, as when a request is withdrawn at once.
fn write(db: State, site_url: Href, notice: Notice) -> Letter? {
  request = try db.requests.get(notice.request_id)
  due = open_due_date(db, notice.request_id)
  if notice.news is :asked and request.status is not :waiting { return none }
  if notice.news is :given and request.status is :called_off(_) { return none }
  if notice.news is :corrected | :unsent | :may_call_off and request.status is not :given {
    return none
  }

  if notice.news is :due_soon | :overdue | :reopened | :reopened_by_call_off and due is none {
    return none
  }

  is_for_giver = notice.news is :asked | :corrected | :unsent | :lost | :called_off_by_asker
  (reader_id, other_id, screen) = if is_for_giver {
    (request.giver_id, request.asker_id, "packets")
  } else {
    (request.asker_id, request.giver_id, "garden")
  }

  variety = try db.varieties.get(request.variety_id)?.name
  other = plain_name(account.name_of(db, other_id))
  reminder = if not is_for_giver and due is some(date) {
    " You promised to list new packets by {date}."
  } else {
    ""
  }

  link: Href = "{site_url}/{screen}"
  Letter {
    member_id: reader_id,
    subject: one_line(subject(notice.news, variety)),
    text: "{sentence(notice.news, other)}{reminder}\n\n{link}\n",
  }
}

const max_name_length = 40

// Anyone may join under any name, and an email's words seem to be the company's. So it gives only a
// name that's too plain to hold an address or a number.
fn plain_name(name: Str) -> Text? {
  if name.char_count() > max_name_length { return none }
  for character in name.chars {
    if not is_plain(character) { return none }
  }

  one_line(name)
}

// That's a letter, an accent, a space, a hyphen or an apostrophe.
fn is_plain(character: Char) -> Bool {
  unicode.is_letter(character)
    or unicode.category(character) is :nonspacing_mark | :spacing_mark | :space_separator
    or character is '-' | '\u{2010}' | '\u{2011}' | '\'' | '‘' | '’'
}

// A variety's name may have line breaks, and a member's may have runs of spaces.
fn one_line(text: Str) -> Text { unicode.words(text).join(" ") }

fn open_due_date(db: State, promise_id: Str) -> time.Date? {
  promise = try db.promises.get(promise_id)
  if promise.outcome is :open { promise.due } else { none }
}

fn subject(news: News, variety: Str) -> Text {
  match news {
    :asked => "Someone would like your {variety}"
    :given => "You've been given a packet of {variety}"
    :mailed => "Your {variety} is in the mail"
    :declined | :lapsed => "About your request for {variety}"
    :due_soon => "Your {variety} seed is due soon"
    :overdue => "Your {variety} seed is overdue"
    :reopened | :reopened_by_call_off => "Your promise of {variety} seed is open again"
    :corrected => "A new address for your {variety}"
    :unsent => "Have you mailed your {variety}?"
    :may_call_off => "Your {variety} hasn't been mailed"
    :lost => "The {variety} that you mailed hasn't arrived"
    :called_off_by_asker | :called_off_by_giver => "The gift of {variety} has been called off"
  }
}

fn sentence(news: News, name: Text?) -> Text {
  other = name else "A member"
  match news {
    :asked => "{other} is waiting for your answer."
    :given => "{other} said yes, and will mail it to you."
    :mailed => "{other} has mailed it."
    :declined => "{other} has declined. You're welcome to ask someone else."
    :lapsed => "The packets that you asked {name else "a member"} for are no longer listed. You're welcome to ask for others."
    :due_soon => "We hope that it has been a good season."
    :overdue => "You can't be given scarce packets until you list the seed. If the crop failed, ask a curator to release you."
    :reopened => "A curator has taken down the seed that you listed."
    :corrected =>
      "{other} has corrected their address. Sign in to see it before you mail the packet."
    :unsent =>
      "{other} is still waiting for it. Please mark it mailed once it's sent, or call off the gift."
    :may_call_off => "{other} hasn't marked it mailed. If it has come, mark it arrived. If not, you may call off the gift, and will owe no seed for it."
    :lost => "{other} says that it hasn't come. It still counts as given."
    :called_off_by_asker => "{other} has called off the gift, so please don't mail it."
    :called_off_by_giver =>
      "{other} has called off the gift. You owe no seed for it, and are welcome to ask again."
    :reopened_by_call_off => "Someone has called off a packet of your seed that you hadn't marked mailed, so it no longer counts."
  }
}
