// Decides when to email someone. Seed moves slowly, so people can't be expected to keep checking
// the site. Each notice is saved in the change that causes it, and notice_mail.stet sends it.
import json { Json }
import time
import server/jobs
import server/saved_state { Tx }
import ./call_offs
import ./rows { Promise, Status }
import ./state { State }

pub type News =
  | asked
  | given
  | mailed
  | declined
  | lapsed
  | due_soon
  | overdue
  | reopened
  | corrected
  | unsent
  | may_call_off
  | lost
  | called_off_by_asker
  | called_off_by_giver
  | reopened_by_call_off

// A promise has its request's id.
pub data Notice { request_id: Text, news: News }

pub Notice is Json { is_saved = true }

pub data Notices {}

pub Notices is jobs.Queue {
  name = "notices"
  Value = Notice
}

const days_of_warning = 14
const days_to_mail = 7

// The store calls this at the end of every change.
pub fn add_notices(before: State, edit after: State, edit tx: Tx) {
  statuses = new_statuses(before, after)
  for (id, status) in statuses {
    if news_of(status) is some(news) {
      Notices {}.add(edit tx, id, Notice { request_id: id, news })
    }

    if status is :given {
      after.mailing_reminders.put(id, time.date(tx.now).start_of_day() + 24h * days_to_mail)
    }

    if status is :given and after.promises.get(id) is some(promise) {
      after.reminders.put(id, next_reminder(promise, tx.now))
    }
  }

  for id in corrected_gifts(before, after) {
    Notices {}.add(edit tx, id, Notice { request_id: id, news: :corrected })
  }

  // The page warns a grower who takes their own seed down, or calls off their own gift.
  has_call_off = statuses.any(((_, status)) => status is :called_off(_))
  reopening: News = if has_call_off { :reopened_by_call_off } else { :reopened }
  for id in reopened_by_others(before, after, tx.user_id) {
    Notices {}.add(edit tx, id, Notice { request_id: id, news: reopening })
  }
}

fn reopened_by_others(before: State, after: State, actor_id: Str) -> List<Text> {
  var ids = List<Text>()
  _ = after.promises.all_changes(before.promises, (id, was, now) => {
    if was?.outcome is some(:kept(_)) and now?.outcome == :open and now?.grower_id != actor_id {
      ids.push(id)
    }

    true
  })

  ids
}

fn corrected_gifts(before: State, after: State) -> List<Text> {
  var ids = List<Text>()
  _ = after.requests.all_changes(before.requests, (id, was, now) => {
    if (now?.corrections else 0) > (was?.corrections else 0) { ids.push(id) }
    true
  })

  ids
}

fn new_statuses(before: State, after: State) -> List<(Text, Status)> {
  var statuses = List<(Text, Status)>()
  _ = after.requests.all_changes(before.requests, (id, was, now) => {
    if now is some(request) and was?.status != request.status {
      statuses.push((id, request.status))
    }

    true
  })

  statuses
}

table news_of(status: Status) -> News? {
  :waiting               => :asked
  :withdrawn             => none
  :declined              => :declined
  :lapsed                => :lapsed
  :given                 => :given
  :mailed                => :mailed
  :lost                  => :lost
  :called_off(:by_asker) => :called_off_by_asker
  :called_off(_)         => :called_off_by_giver
  :arrived               => none
}

// A grower is reminded two weeks before their date, and again once it has passed.
fn next_reminder(promise: Promise, now: Moment) -> Moment {
  warning = promise.due.start_of_day() - 24h * days_of_warning
  if now < warning { warning } else { promise.due.start_of_day() + 24h }
}

// The step that runs when a reminder is due.
pub fn remind(edit db: State, edit tx: Tx, id: Str) {
  promise = db.promises.get(id) else panic("a promise is never erased")
  has_passed = time.date(tx.now) > promise.due
  if promise.outcome is :open {
    Notices {}.add(edit tx, id, Notice {
      request_id: id,
      news: if has_passed { :overdue } else { :due_soon },
    })
  }

  if has_passed {
    db.reminders.remove(id)
  } else {
    db.reminders.put(id, next_reminder(promise, tx.now))
  }
}

// The step that reminds the giver of an unsent gift, and later tells its asker that they may call
// it off. If the server was down for both, each still gets their email.
pub fn remind_to_mail(edit db: State, edit tx: Tx, id: Str) {
  due = db.mailing_reminders.get(id) else panic("a row that's due is there")
  db.mailing_reminders.remove(id)
  gift = db.requests.get(id) else panic("a request is never erased")
  if gift.status is not :given { return }
  first_day =
    call_offs.askers_first_day(gift) else panic("an earlier release's gift has no reminder")
  if due < first_day.start_of_day() {
    Notices {}.add(edit tx, id, Notice { request_id: id, news: :unsent })
    db.mailing_reminders.put(id, first_day.start_of_day())
  } else if call_offs.refusal(db, id) is none {
    Notices {}.add(edit tx, id, Notice { request_id: id, news: :may_call_off })
  }
}
