// A member's record: the promises that they've made, and what became of them.
import time
import ../share/crops { Crop }
import ../share/purposes { days_to_grow }
import ./rows { Promise }
import ./state { Promises, Requests, State }

pub type Progress = overdue | growing | kept | kept_late | released | called_off

// A promise as it's shown in a record.
pub data Entry {
  key id: Text,
  variety_id: Text,
  variety_name: Text,
  crop: Crop,
  made_on: time.Date,
  due: time.Date,
  first_day: time.Date?,  // on which it can be kept, until that day comes
  progress: Progress,
  settled_on: time.Date?,
  packets_returned: Int,
}

pub fn entry(db: State, id: Str, promise: Promise, today: time.Date) -> Entry {
  variety = db.varieties.get(promise.variety_id) else panic("a listed variety stays in the catalog")
  is_too_early = promise.outcome is :open and promise.is_too_early(today)
  Entry {
    id,
    variety_id: promise.variety_id,
    variety_name: variety.name,
    crop: variety.crop,
    made_on: promise.made_on,
    due: promise.due,
    first_day: if is_too_early { promise.made_on.plus_days(days_to_grow) } else { none },
    progress: progress(promise, today),
    settled_on: match promise.outcome {
      :open => none
      :kept(harvest) => harvest.on
      :released(release) => release.on
      :called_off(day) => day
    },
    packets_returned: if promise.outcome is :kept(harvest) { harvest.packets } else { 0 },
  }
}

fn progress(promise: Promise, today: time.Date) -> Progress {
  match promise.outcome {
    :open => if promise.is_overdue(today) { :overdue } else { :growing }
    :kept(harvest) => if harvest.on > promise.due { :kept_late } else { :kept }
    :released(_) => :released
    :called_off(_) => :called_off
  }
}

// The open ones come first, and each kind is in the order of their dates.
pub fn promises_by(db: State, member_id: Str) -> List<(Text, Promise)> {
  promises = db.promises.all_with_key(it => it.grower, member_id).to_list()
  promises.sorted_by(((_, promise)) => (promise.outcome is not :open, promise.due))
}

pub fn has_overdue(db: State, member_id: Str, today: time.Date) -> Bool {
  // The gift and its rule both call this, so only this claim would notice a mistake in it.
  claim result == any id: Text {
    db.promises.row(id) is some(promise)
      and promise.grower_id == member_id
      and promise.outcome is :open
      and promise.due < today
  }

  promises = db.promises.all_with_key(it => it.grower, member_id).values()
  promises.any(promise => promise.is_overdue(today))
}

pub fn has_open_promise(db: State, member_id: Str, variety_id: Str) -> Bool {
  // The gift and its rule both call this too.
  claim result == any id: Text {
    db.promises.row(id) is some(promise)
      and promise.grower_id == member_id
      and promise.variety_id == variety_id
      and promise.outcome is :open
  }

  promises = db.promises.all_with_key(it => it.grower, member_id).values()
  promises.any(promise => promise.variety_id == variety_id and promise.outcome is :open)
}

pub spec fn is_shared(requests: Requests, listing_id: Text) -> Bool {
  any id: Text {
    requests.row(id) is some(request)
      and request.listing_id == listing_id
      and request.status is :given | :mailed | :lost | :arrived
  }
}

pub fn packets_given_from(requests: Requests, listing_id: Text) -> Int {
  // Revising a promise and its rules all call this, so it needs a claim of its own too.
  claim result >= 0 and (result > 0) == is_shared(requests, listing_id)
  claim result == min(requests.rows_with(it => it.given_from, listing_id).size(), 1 << 50)

  requests.count_by(it => it.given_from, listing_id)
}

pub spec fn is_in_use(promises: Promises, listing_id: Text) -> Bool {
  any id: Text {
    promises.row(id)?.outcome is some(:kept(harvest)) and harvest.listing_id == listing_id
  }
}

pub fn keeps_a_promise(promises: Promises, listing_id: Text) -> Bool {
  // Passing a promise on and its rules both call this.
  claim result == is_in_use(promises, listing_id)

  promises.count_by(it => it.kept_with, listing_id) > 0
}
