// A member's record: the promises that they've made, and what became of them.
import time
import ./state { State }

pub fn has_overdue(db: State, member_id: Str, today: time.Date) -> Bool {
  // The gift and its rule both call this, so only this claim would notice a mistake in it.
  claim result == any id: Text {
    db.promises.row(id) is some(promise)
      and promise.grower_id == member_id
      and promise.outcome is :open
      and promise.due < today
  }

  promises = db.promises.all_with_key(it => it.grower, member_id).values()
  promises.any(promise => promise.is_overdue(today))
}
