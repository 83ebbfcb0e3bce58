// What's proved of any month's bill, in the order of the rules in NOTES.md. report_theorems.stet
// carries these over to the reports that are made from the saved data.
part of billing

// Rule 2. `is_right` leaves no choice, so code that meets it can't change a bill.
pub proof fn only_one_bill_is_right(
  month: [Traffic],
  emergencies: [Period],
  bill: Bill,
  other: [Traffic],
  other_emergencies: [Period],
  other_bill: Bill,
  terms: Terms,
) {
  require count_alike(month, emergencies, other, other_emergencies)
  require is_right(bill, month, emergencies, terms)
  require is_right(other_bill, other, other_emergencies, terms)

  claim bill == other_bill

  ranked_alike(month, emergencies, other, other_emergencies, terms.committed_mbps * 1_000_000)
  spec rate = if bill.price_setter is some(setter) { summed(setter) } else { 0 }
  spec other_rate = if other_bill.price_setter is some(setter) { summed(setter) } else { 0 }
  ranked_alike(month, emergencies, other, other_emergencies, rate)
  ranked_alike(month, emergencies, other, other_emergencies, rate - 1)
  fewer_are_busier(other, other_emergencies, other, other_emergencies, other_rate, rate - 1)
  fewer_are_busier(other, other_emergencies, other, other_emergencies, rate, other_rate - 1)

  // If either rate were lower, too many intervals would be busier than it. And both bills show the
  // earliest interval at that rate.
  prove rate == other_rate
}

// Holds if the same intervals count in both months, and have the same samples.
spec fn count_alike(
  month: [Traffic],
  emergencies: [Period],
  other: [Traffic],
  other_emergencies: [Period],
) -> Bool {
  month.size == other.size and every at in 0..month.size {
    counts(month[at], emergencies) == counts(other[at], other_emergencies)
      and if counts(month[at], emergencies) { month[at] == other[at] }
  }
}

// Rule 2. A customer who is shown that some bursts remain can have any traffic at all in that many
// intervals, and still pay only the fee.
pub proof fn remaining_bursts_are_free(
  now: [Traffic],
  later: [Traffic],
  emergencies: [Period],
  terms: Terms,
) {
  require later.size == now.size

  claim if 0 < differences(now, later) <= bill_for(now, emergencies, terms).bursts_remaining() {
    bill_for(later, emergencies, terms).total == terms.monthly_fee
  }

  each_difference_is_one_burst(now, later, emergencies, terms.committed_mbps * 1_000_000)
}

spec fn differences(now: [Traffic], later: [Traffic]) -> Int {
  range_list(0, now.size).count(at => now.get(at) != later.get(at))
}

// Rule 4. Two months that differ only during emergencies have the same bill, with the same bursts,
// and the same interval that sets its price.
pub proof fn emergency_traffic_is_free(
  calm: [Traffic],
  stormy: [Traffic],
  emergencies: [Period],
  terms: Terms,
) {
  require stormy.size == calm.size
  require every at in 0..calm.size {
    stormy[at].interval == calm[at].interval
      and (stormy[at] == calm[at]
        or any period in emergencies { reaches(period, calm[at].interval) })
  }

  claim bill_for(stormy, emergencies, terms) == bill_for(calm, emergencies, terms)

  only_one_bill_is_right(
    calm,
    emergencies,
    bill_for(calm, emergencies, terms),
    stormy,
    emergencies,
    bill_for(stormy, emergencies, terms),
    terms,
  )
}

// Rule 5. However much traffic is added to a month, its bill doesn't go down, and no burst is given
// back.
pub proof fn lowest_bill_is_a_floor(
  now: [Traffic],
  later: [Traffic],
  emergencies: [Period],
  terms: Terms,
) {
  require later.size == now.size
  require every at in 0..now.size {
    later[at].interval == now[at].interval
      and later[at].samples.size >= now[at].samples.size
      and summed(later[at]) >= summed(now[at])
  }

  claim bill_for(later, emergencies, terms).total >= bill_for(now, emergencies, terms).total
  claim bill_for(later, emergencies, terms).bursts >= bill_for(now, emergencies, terms).bursts
  claim bill_for(later, emergencies, terms).bursts_remaining()
    <= bill_for(now, emergencies, terms).bursts_remaining()

  bill_grows(
    now,
    emergencies,
    later,
    emergencies,
    terms,
    bill_for(now, emergencies, terms),
    bill_for(later, emergencies, terms),
  )
}

// Rule 10. To excuse more intervals never raises a bill, or uses up a burst.
pub proof fn excuses_never_raise_a_bill(
  month: [Traffic],
  more: [Period],
  fewer: [Period],
  terms: Terms,
  low: Bill,
  high: Bill,
) {
  require every traffic in month {
    if any period in fewer { reaches(period, traffic.interval) } {
      any period in more { reaches(period, traffic.interval) }
    }
  }

  require is_right(low, month, more, terms), is_right(high, month, fewer, terms)

  claim low.total <= high.total and low.bursts <= high.bursts

  bill_grows(month, more, month, fewer, terms, low, high)
}

// Rule 11. A volume price never raises a bill, and changes nothing in it but the charge.
pub proof fn volume_price_never_raises_a_bill(
  month: [Traffic],
  emergencies: [Period],
  terms: Terms,
  bill: Bill,
  without: Bill,
) {
  require is_right(bill, month, emergencies, terms)
  require is_right(without, month, emergencies, Terms { ..terms, volume: none })

  claim bill.total <= without.total
  claim bill == Bill { ..without, burst_charge: bill.burst_charge, total: bill.total }

  spec rate = if bill.price_setter is some(setter) { summed(setter) } else { 0 }
  spec other_rate = if without.price_setter is some(setter) { summed(setter) } else { 0 }
  ranked_alike(month, emergencies, month, emergencies, rate - 1)
  ranked_alike(month, emergencies, month, emergencies, other_rate - 1)
  fewer_are_busier(month, emergencies, month, emergencies, other_rate, rate - 1)
  fewer_are_busier(month, emergencies, month, emergencies, rate, other_rate - 1)
}

// Rule 11. With no volume price, all of the billed rate above the commitment is at the burst price.
// This doesn't use `exact_burst_cost`, so that a change to that can't alter these bills unnoticed.
pub proof fn plain_terms_pay_the_burst_price(
  month: [Traffic],
  emergencies: [Period],
  terms: Terms,
  bill: Bill,
) {
  require terms.volume is none, is_right(bill, month, emergencies, terms)

  claim if bill.price_setter is some(setter) {
    above = max(summed(setter) - terms.committed_mbps * 1_000_000, 0)
    bill.burst_charge.units == (above * terms.burst_price_per_mbps.units + 50_000_000) / 100_000_000
  } else {
    bill.burst_charge == 0
  }
}
