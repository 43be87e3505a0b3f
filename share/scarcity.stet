// How a variety's total compares with the level that the curator has set.

pub table Supply | label: Str {
  plenty         | "Available"
  scarce         | "Scarce"
  gone           | "None left"
}

pub fn supply(packets_left: Int, scarce_level: Int) -> Supply {
  // The mark is on exactly when there's a packet to give, and giving it would go below the level.
  claim (result is :scarce) == (packets_left >= 1 and packets_left - 1 < scarce_level)
  claim (result is :gone) == (packets_left < 1)

  if packets_left <= 0 { :gone } else if packets_left <= scarce_level { :scarce } else { :plenty }
}

expect [6, 5, 1, 0].map(left => supply(left, 5)) == [:plenty, :scarce, :scarce, :gone]
