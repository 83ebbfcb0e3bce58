// The steps that bill_theorems.stet and the claims in src/billing.stet rest on.
part of billing

proof fn sorting_keeps_counts(ranked: [Traffic], totals: [Int], rate: Int) {
  require is_permutation(totals, ranked.map(traffic => summed(traffic)))

  claim ranked.count(traffic => summed(traffic) > rate) == totals.count(total => total > rate)
}

// In a rising list, only later items are larger than a given one, and no later item is smaller.
proof fn place_is_rank(rising: [Int], at: Int) {
  require 0 <= at < rising.size
  require every i in 0..rising.size {
    every j in i..rising.size { rising[i] <= rising[j] }
  }

  claim rising.count(item => item > rising[at]) <= rising.size - 1 - at
  claim rising.count(item => item > rising[at] - 1) >= rising.size - at
}

// Holds if every interval that counts in `smaller` counts in `larger` too, with at least its total.
spec fn is_within(
  smaller: [Traffic],
  emergencies: [Period],
  larger: [Traffic],
  larger_emergencies: [Period],
) -> Bool {
  smaller.size == larger.size and every at in 0..smaller.size {
    if counts(smaller[at], emergencies) {
      counts(larger[at], larger_emergencies) and summed(larger[at]) >= summed(smaller[at])
    }
  }
}

proof fn fewer_are_busier(
  smaller: [Traffic],
  emergencies: [Period],
  larger: [Traffic],
  larger_emergencies: [Period],
  low: Int,
  high: Int,
) {
  require is_within(smaller, emergencies, larger, larger_emergencies)

  claim if low <= high {
    busier_than(smaller, emergencies, high) <= busier_than(larger, larger_emergencies, low)
  }

  if smaller.size > 0 {
    last = smaller.size - 1
    fewer_are_busier(smaller[..last], emergencies, larger[..last], larger_emergencies, low, high)
  }
}

proof fn bill_grows(
  smaller: [Traffic],
  emergencies: [Period],
  larger: [Traffic],
  larger_emergencies: [Period],
  terms: Terms,
  low: Bill,
  high: Bill,
) {
  require is_within(smaller, emergencies, larger, larger_emergencies)
  require is_right(low, smaller, emergencies, terms),
    is_right(high, larger, larger_emergencies, terms)

  claim low.total <= high.total and low.bursts <= high.bursts

  if low.price_setter is some(first) {
    if high.price_setter is some(second) {
      fewer_are_busier(
        smaller,
        emergencies,
        larger,
        larger_emergencies,
        summed(second),
        summed(first) - 1,
      )
    }
  }
}

proof fn ranked_alike(
  month: [Traffic],
  emergencies: [Period],
  other: [Traffic],
  other_emergencies: [Period],
  rate: Int,
) {
  require count_alike(month, emergencies, other, other_emergencies)

  claim month.filter(traffic => counts(traffic, emergencies))
    == other.filter(traffic => counts(traffic, other_emergencies))
  claim busier_than(month, emergencies, rate) == busier_than(other, other_emergencies, rate)
  claim busier_than(month, emergencies, rate)
    <= month.count(traffic => counts(traffic, emergencies))
  claim month.count(traffic => counts(traffic, emergencies))
    == other.count(traffic => counts(traffic, other_emergencies))

  if month.size > 0 {
    last = month.size - 1
    ranked_alike(month[..last], emergencies, other[..last], other_emergencies, rate)
  }
}

proof fn each_difference_is_one_burst(
  now: [Traffic],
  later: [Traffic],
  emergencies: [Period],
  rate: Int,
) {
  require later.size == now.size

  claim busier_than(later, emergencies, rate)
    <= busier_than(now, emergencies, rate) + differences(now, later)

  if now.size > 0 {
    each_difference_is_one_burst(now[..now.size - 1], later[..now.size - 1], emergencies, rate)
  }
}
