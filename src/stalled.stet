// The gifts that a curator may have to look into. It has names and days, and no address or message.
import time
import server/backend { Now, Staff, User }
import ./access
import ./account
import ./delivery { days_to_wait }
import ./promises { ShownPromise }
import ./roles
import ./rows { Request }
import ./state { State }

pub data StalledGift {
  key id: Text,
  variety_name: Text,
  giver_name: Text,
  asker_name: Text,
  given_on: time.Date,
  days_since_gift: Int,
  lost_on: time.Date?,  // It's none if the gift is unsent.
  promise: ShownPromise?,
}

// Those that are 21 days unsent, and the lost ones whose promise is open. The oldest comes first.
export query gifts(staff: Staff, now: Now, db: State) -> List<StalledGift> {
  user = User.of_staff(staff)
  roles.check_at_least(user.role, :curator)  // A query's proofs aren't told what Staff means.
  found = db.requests.all_by(it => it.unsent_or_lost).to_list()
  found
    .filter(((id, gift)) => is_stalled(db, id, gift, now))
    .sorted_by(((id, gift)) => (given_at(db, id, gift), copy id))
    .map(((id, gift)) => StalledGift {
      id,
      variety_name: access.variety(db, gift.variety_id).name,
      giver_name: account.name_of(db, gift.giver_id),
      asker_name: account.name_of(db, gift.asker_id),
      given_on: time.date(given_at(db, id, gift)),
      days_since_gift: days_since(given_at(db, id, gift), now),
      lost_on: if gift.status is :lost { time.date(gift.since) } else { none },
      promise: db.promises.get(id).map(promise => promises.shown(db, user, id, promise, now)),
    })
}

fn days_since(then: Moment, now: Moment) -> Int {
  time.days_between(time.date(then), time.date(now))
}

fn is_stalled(db: State, id: Str, gift: Request, now: Moment) -> Bool {
  if gift.status is :lost {
    db.promises.get(id)?.outcome == :open
  } else {
    days_since(gift.since, now) >= days_to_wait
  }
}

// Once an earlier release's gift has been mailed, only its promise says when it was made.
fn given_at(db: State, id: Str, gift: Request) -> Moment {
  if gift.status is :given { return gift.since }
  gift.given_at else db.promises.get(id)?.made_on.start_of_day() else panic("its promise is open")
}
