// How a variety's total compares with the level that the curator has set, and what that means for a
// gift.
import time
import ./purposes { Purpose }

pub type ScarceLevel = Int where 1 <= it <= 999, "Choose a level from 1 to 999 packets."

pub table Supply | label: Str {
  plenty         | "Available"
  scarce         | "Scarce"
  gone           | "None left"
}

pub fn supply(packets_left: Int, scarce_level: Int) -> Supply {
  // The mark is on exactly when there's a packet to give, and giving it would go below the level.
  claim (result is :scarce) == (packets_left >= 1 and packets_left - 1 < scarce_level)
  claim (result is :gone) == (packets_left < 1)

  if packets_left <= 0 { :gone } else if packets_left <= scarce_level { :scarce } else { :plenty }
}

expect [6, 5, 1, 0].map(left => supply(left, 5)) == [:plenty, :scarce, :scarce, :gone]

// What stands in the way of a gift.
pub type Obstacle =
  | date_has_passed
  | date_too_close
  | date_too_far
  | no_promise
  | overdue_promise
  | open_promise

// What a gift depends on about the member who asked for it.
pub data Asker {
  own_packets: Size,  // that they have listed of this variety
  has_overdue: Bool,
  has_open_promise: Bool,  // for this variety
}

// Nobody can check that an asker's own packets exist, so those don't count toward their gift.
pub fn is_scarce_gift(packets_left: Int, scarce_level: ScarceLevel, asker: Asker) -> Bool {
  supply(packets_left - asker.own_packets, scarce_level) is not :plenty
}

// Decides whether one of a variety's packets can go to an asker, and returns none if it can.
pub fn obstacle(
  packets_left: Int,
  scarce_level: ScarceLevel,
  purpose: Purpose,
  asker: Asker,
  today: time.Date,
) -> Obstacle? {
  spec others_left = packets_left - asker.own_packets

  // The owner's rule. It says exactly when a gift goes ahead, so refusing them all wouldn't pass.
  claim (result is none) == match purpose {
    :grow => others_left - 1 >= scarce_level
    :save_seed(due) => time.days_between(today, due) >= 60
      and due <= purposes.latest_due(today)
      and (others_left - 1 >= scarce_level or not (asker.has_overdue or asker.has_open_promise))
  }

  // The harm: the last packet that anyone else has is lost to someone who can't be expected to
  // return any, or who already has one to grow.
  claim if others_left <= 1 and result is none {
    purpose is :save_seed(due)
      and due >= today
      and due.year <= today.year + 3
      and not asker.has_overdue
      and not asker.has_open_promise
  }

  if purpose is :save_seed(due) and due < today { return :date_has_passed }
  if purpose is :save_seed(due) and purposes.is_too_close(due, today) { return :date_too_close }
  if purpose is :save_seed(due) and due > purposes.latest_due(today) { return :date_too_far }
  if not is_scarce_gift(packets_left, scarce_level, asker) { return none }
  if purpose is :grow { return :no_promise }
  if asker.has_overdue { return :overdue_promise }
  if asker.has_open_promise { :open_promise } else { none }
}
