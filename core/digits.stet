// Turns a list that falls in dictionary order into one number that falls, to prove that a loop
// ends.

const base = 1 << 57

pub spec fn are_digits(digits: [Int]) -> Bool {
  every digit in digits { 0 <= digit < base }
}

pub spec fn value_of(digits: [Int]) -> Int {
  claim if are_digits(digits) { result >= 0 }

  last = digits.last() else return 0
  base * value_of(digits[..digits.size - 1]) + last
}

pub proof fn no_digit_rises(after: [Int], before: [Int]) {
  require after.size == before.size and every at, digit in after { digit <= before[at] }
  claim value_of(after) <= value_of(before)

  if after.size > 0 {
    no_digit_rises(after[..after.size - 1], before[..before.size - 1])
  }
}

pub proof fn an_earlier_digit_falls(after: [Int], before: [Int], at: Int) {
  require after.size == before.size and are_digits(after) and are_digits(before)
  require 0 <= at < after.size and after[at] < before[at]
  require every earlier in 0..at { after[earlier] <= before[earlier] }
  claim value_of(after) < value_of(before)

  last = after.size - 1
  if at == last {
    no_digit_rises(after[..last], before[..last])
  } else {
    an_earlier_digit_falls(after[..last], before[..last], at)
  }
}
