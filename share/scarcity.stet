// How a variety's total compares with the level that the curator has set, and what that means for a
// gift.
import time
import ./purposes { Purpose }

pub type ScarceLevel = Int where 1 <= it <= 999, "Choose a level from 1 to 999 packets."

pub table Supply | label: Str {
  plenty         | "Available"
  scarce         | "Scarce"
  gone           | "None left"
}

pub fn supply(packets_left: Int, scarce_level: Int) -> Supply {
  // The mark is on exactly when there's a packet to give, and giving it would go below the level.
  claim (result is :scarce) == (packets_left >= 1 and packets_left - 1 < scarce_level)
  claim (result is :gone) == (packets_left < 1)

  if packets_left <= 0 { :gone } else if packets_left <= scarce_level { :scarce } else { :plenty }
}

expect [6, 5, 1, 0].map(left => supply(left, 5)) == [:plenty, :scarce, :scarce, :gone]

// What stands in the way of a gift.
pub type Obstacle = date_has_passed | date_too_far | no_promise | overdue_promise

// Decides whether one of a variety's packets can go to an asker, and returns none if it can.
pub fn obstacle(
  packets_left: Int,
  scarce_level: ScarceLevel,
  purpose: Purpose,
  has_overdue: Bool,
  today: time.Date,
) -> Obstacle? {
  // The brief's rule. It says exactly when a gift goes ahead, so refusing them all wouldn't pass.
  claim (result is none) == match purpose {
    :grow => packets_left - 1 >= scarce_level
    :save_seed(due) => today <= due <= purposes.latest_due(today)
      and (packets_left - 1 >= scarce_level or not has_overdue)
  }

  // The harm: a variety's last packet is lost to someone who can't be expected to return any.
  claim if packets_left == 1 and result is none {
    purpose is :save_seed(due) and due >= today and due.year <= today.year + 3 and not has_overdue
  }

  if purpose is :save_seed(due) and due < today { return :date_has_passed }
  if purpose is :save_seed(due) and due > purposes.latest_due(today) { return :date_too_far }
  if supply(packets_left, scarce_level) is :plenty { return none }
  if purpose is :grow { return :no_promise }
  if has_overdue { :overdue_promise } else { none }
}
