// Ranks a month's intervals, and works out its bill.
import ./pricing { exact_burst_cost, Terms, Usd }
import ./traffic { reaches, Period, Traffic }

// The bill if no more traffic arrives. That's the lowest that is still possible.
pub data Bill {
  free_bursts: Size,
  bursts: Size,            // ranked intervals above the committed rate
  price_setter: Traffic?,  // none if every ranked interval is forgiven
  burst_charge: Usd,
  total: Usd,
}

pub fn Bill.bursts_remaining(self) -> Int {
  claim if @bursts <= @free_bursts { @bursts + result == @free_bursts } else { result == 0 }

  max(@free_bursts - @bursts, 0)
}

pub fn is_excused(traffic: Traffic, emergencies: [Period]) -> Bool {
  claim result == any period in emergencies { reaches(period, traffic.interval) }

  emergencies.any(period => period.excuses(traffic.interval))
}

// An interval with no samples isn't ranked, since a rate of zero would be invented.
fn is_ranked(traffic: Traffic, emergencies: [Period]) -> Bool {
  not traffic.samples.is_empty() and not is_excused(traffic, emergencies)
}

// The next five are the claims' own words, and share no code with what they check.
pub spec fn summed(traffic: Traffic) -> Int {
  traffic.samples.sum(sample => sample.bits_per_second)
}

spec fn counts(traffic: Traffic, emergencies: [Period]) -> Bool {
  traffic.samples.size > 0 and every period in emergencies { not reaches(period, traffic.interval) }
}

spec fn busier_than(month: [Traffic], emergencies: [Period], rate: Int) -> Int {
  month.count(traffic => counts(traffic, emergencies) and summed(traffic) > rate)
}

spec fn earliest_at(month: [Traffic], emergencies: [Period], rate: Int) -> Traffic? {
  month
    .filter(traffic => counts(traffic, emergencies))
    .first_where(traffic => summed(traffic) == rate)
}

pub spec fn is_right(bill: Bill, month: [Traffic], emergencies: [Period], terms: Terms) -> Bool {
  bill.free_bursts == month.size * terms.free_burst_percent.units / 10_000
    and bill.bursts == busier_than(month, emergencies, terms.committed_mbps * 1_000_000)
    and bill.total.units == terms.monthly_fee.units + bill.burst_charge.units
    and bill.burst_charge >= 0
    and if bill.price_setter is some(setter) {
      // It's one of the month's measured intervals, outside every emergency, and the earliest of
      // those with its total. All that are busier are free, and there aren't enough free bursts to
      // forgive its own total too.
      month.has(setter)
        and counts(setter, emergencies)
        and earliest_at(month, emergencies, summed(setter)) == setter
        and busier_than(month, emergencies, summed(setter)) <= bill.free_bursts
        and busier_than(month, emergencies, summed(setter) - 1) > bill.free_bursts
        and -50_000_000
          < bill.burst_charge.units * 100_000_000 - exact_burst_cost(terms, summed(setter))
          <= 50_000_000
    } else {
      month.count(traffic => counts(traffic, emergencies)) <= bill.free_bursts
        and bill.burst_charge == 0
    }
}

// `month` has each of the month's intervals in order, including those that are still to come.
pub fn bill_for(month: [Traffic], emergencies: [Period], terms: Terms) -> Bill {
  claim is_right(result, month, emergencies, terms)

  // Nobody who stays within their free bursts pays more than the fee, and nobody pays less.
  claim if result.bursts <= result.free_bursts { result.total == terms.monthly_fee }
  claim result.total >= terms.monthly_fee

  // One burst more than that, and the month is billed above the committed rate.
  claim if result.bursts > result.free_bursts {
    result.price_setter is some(setter) and summed(setter) > terms.committed_mbps * 1_000_000
  }

  free_bursts = terms.free_bursts(month.size)
  ranked = month.filter(traffic => is_ranked(traffic, emergencies))
  prove ranked == month.filter(traffic => counts(traffic, emergencies))
  committed = terms.committed_bits_per_second()
  bursts = ranked.count(traffic => traffic.total() > committed)
  prove bursts == ranked.count(traffic => summed(traffic) > committed)
  prove bursts == busier_than(month, emergencies, committed)
  price_setter = busiest_after(ranked, free_bursts)
  spec rate = if price_setter is some(setter) { summed(setter) } else { 0 }
  prove ranked.count(traffic => summed(traffic) > rate) == busier_than(month, emergencies, rate)
  prove ranked.count(traffic => summed(traffic) > rate - 1)
    == busier_than(month, emergencies, rate - 1)
  prove if price_setter is not none { earliest_at(month, emergencies, rate) == price_setter }
  proof fewer_are_busier(month, emergencies, month, emergencies, committed, rate - 1)
  proof fewer_are_busier(month, emergencies, month, emergencies, rate, committed)
  burst_charge: Usd = if price_setter is some(setter) {
    terms.burst_charge(setter.total())
  } else {
    0
  }

  Bill { free_bursts, bursts, price_setter, burst_charge, total: terms.monthly_fee + burst_charge }
}

// Returns the busiest interval that's left once `forgiven` are set aside. If several have that
// total, it's the earliest of them.
fn busiest_after(ranked: [Traffic], forgiven: Size) -> Traffic? {
  claim (result is none) == (ranked.size <= forgiven)
  claim if result is some(found) {
    ranked.has(found)
      and ranked.first_where(traffic => summed(traffic) == summed(found)) == found
      and ranked.count(traffic => summed(traffic) > summed(found)) <= forgiven
      and ranked.count(traffic => summed(traffic) > summed(found) - 1) > forgiven
  }

  if ranked.size <= forgiven { return none }
  totals = ranked.map(traffic => traffic.total()).sorted()
  at = totals.size - 1 - forgiven
  rate = totals[at]
  proof place_is_rank(totals, at)
  proof sorting_keeps_counts(ranked, totals, rate)
  proof sorting_keeps_counts(ranked, totals, rate - 1)
  ranked.first_where(traffic => traffic.total() == rate)
}

proof fn sorting_keeps_counts(ranked: [Traffic], totals: [Int], rate: Int) {
  require is_permutation(totals, ranked.map(traffic => summed(traffic)))

  claim ranked.count(traffic => summed(traffic) > rate) == totals.count(total => total > rate)
}

// In a rising list, only later items are larger than a given one, and no later item is smaller.
proof fn place_is_rank(rising: [Int], at: Int) {
  require 0 <= at < rising.size
  require every i in 0..rising.size {
    every j in i..rising.size { rising[i] <= rising[j] }
  }

  claim rising.count(item => item > rising[at]) <= rising.size - 1 - at
  claim rising.count(item => item > rising[at] - 1) >= rising.size - at
}

// Holds if every interval that counts in `smaller` counts in `larger` too, with at least its total.
spec fn is_within(
  smaller: [Traffic],
  emergencies: [Period],
  larger: [Traffic],
  larger_emergencies: [Period],
) -> Bool {
  smaller.size == larger.size and every at in 0..smaller.size {
    if counts(smaller[at], emergencies) {
      counts(larger[at], larger_emergencies) and summed(larger[at]) >= summed(smaller[at])
    }
  }
}

proof fn fewer_are_busier(
  smaller: [Traffic],
  emergencies: [Period],
  larger: [Traffic],
  larger_emergencies: [Period],
  low: Int,
  high: Int,
) {
  require is_within(smaller, emergencies, larger, larger_emergencies)

  claim if low <= high {
    busier_than(smaller, emergencies, high) <= busier_than(larger, larger_emergencies, low)
  }

  if smaller.size > 0 {
    last = smaller.size - 1
    fewer_are_busier(smaller[..last], emergencies, larger[..last], larger_emergencies, low, high)
  }
}

proof fn bill_grows(
  smaller: [Traffic],
  emergencies: [Period],
  larger: [Traffic],
  larger_emergencies: [Period],
  terms: Terms,
  low: Bill,
  high: Bill,
) {
  require is_within(smaller, emergencies, larger, larger_emergencies)
  require is_right(low, smaller, emergencies, terms),
    is_right(high, larger, larger_emergencies, terms)

  claim low.total <= high.total and low.bursts <= high.bursts

  if low.price_setter is some(first) {
    if high.price_setter is some(second) {
      fewer_are_busier(
        smaller,
        emergencies,
        larger,
        larger_emergencies,
        summed(second),
        summed(first) - 1,
      )
    }
  }
}

// However much traffic is added to a month, its bill doesn't go down, and no burst is given back.
pub proof fn lowest_bill_is_a_floor(
  now: [Traffic],
  later: [Traffic],
  emergencies: [Period],
  terms: Terms,
) {
  require later.size == now.size
  require every at in 0..now.size {
    later[at].interval == now[at].interval
      and later[at].samples.size >= now[at].samples.size
      and summed(later[at]) >= summed(now[at])
  }

  claim bill_for(later, emergencies, terms).total >= bill_for(now, emergencies, terms).total
  claim bill_for(later, emergencies, terms).bursts >= bill_for(now, emergencies, terms).bursts
  claim bill_for(later, emergencies, terms).bursts_remaining()
    <= bill_for(now, emergencies, terms).bursts_remaining()

  bill_grows(
    now,
    emergencies,
    later,
    emergencies,
    terms,
    bill_for(now, emergencies, terms),
    bill_for(later, emergencies, terms),
  )
}

// To excuse more intervals never raises a bill, or uses up a burst.
pub proof fn excuses_never_raise_a_bill(
  month: [Traffic],
  more: [Period],
  fewer: [Period],
  terms: Terms,
  low: Bill,
  high: Bill,
) {
  require every traffic in month {
    if any period in fewer { reaches(period, traffic.interval) } {
      any period in more { reaches(period, traffic.interval) }
    }
  }

  require is_right(low, month, more, terms), is_right(high, month, fewer, terms)

  claim low.total <= high.total and low.bursts <= high.bursts

  bill_grows(month, more, month, fewer, terms, low, high)
}

// A volume price never raises a bill, and changes nothing in it but the charge.
pub proof fn volume_price_never_raises_a_bill(
  month: [Traffic],
  emergencies: [Period],
  terms: Terms,
  bill: Bill,
  without: Bill,
) {
  require is_right(bill, month, emergencies, terms)
  require is_right(without, month, emergencies, Terms { ..terms, volume: none })

  claim bill.total <= without.total
  claim bill == Bill { ..without, burst_charge: bill.burst_charge, total: bill.total }

  spec rate = if bill.price_setter is some(setter) { summed(setter) } else { 0 }
  spec other_rate = if without.price_setter is some(setter) { summed(setter) } else { 0 }
  ranked_alike(month, emergencies, month, emergencies, rate - 1)
  ranked_alike(month, emergencies, month, emergencies, other_rate - 1)
  fewer_are_busier(month, emergencies, month, emergencies, other_rate, rate - 1)
  fewer_are_busier(month, emergencies, month, emergencies, rate, other_rate - 1)
}

// With no volume price, all of the billed rate above the commitment is at the burst price. This
// doesn't use `exact_burst_cost`, so that a change to that can't alter these bills unnoticed.
pub proof fn plain_terms_pay_the_burst_price(
  month: [Traffic],
  emergencies: [Period],
  terms: Terms,
  bill: Bill,
) {
  require terms.volume is none, is_right(bill, month, emergencies, terms)

  claim if bill.price_setter is some(setter) {
    above = max(summed(setter) - terms.committed_mbps * 1_000_000, 0)
    bill.burst_charge.units == (above * terms.burst_price_per_mbps.units + 50_000_000) / 100_000_000
  } else {
    bill.burst_charge == 0
  }
}

// Two months that differ only during emergencies have the same bill, with the same bursts, and the
// same interval that sets its price.
pub proof fn emergency_traffic_is_free(
  calm: [Traffic],
  stormy: [Traffic],
  emergencies: [Period],
  terms: Terms,
) {
  require stormy.size == calm.size
  require every at in 0..calm.size {
    stormy[at].interval == calm[at].interval
      and (stormy[at] == calm[at]
        or any period in emergencies { reaches(period, calm[at].interval) })
  }

  claim bill_for(stormy, emergencies, terms) == bill_for(calm, emergencies, terms)

  only_one_bill_is_right(
    calm,
    emergencies,
    bill_for(calm, emergencies, terms),
    stormy,
    emergencies,
    bill_for(stormy, emergencies, terms),
    terms,
  )
}

// Holds if the same intervals count in both months, and have the same samples.
spec fn count_alike(
  month: [Traffic],
  emergencies: [Period],
  other: [Traffic],
  other_emergencies: [Period],
) -> Bool {
  month.size == other.size and every at in 0..month.size {
    counts(month[at], emergencies) == counts(other[at], other_emergencies)
      and if counts(month[at], emergencies) { month[at] == other[at] }
  }
}

// `is_right` leaves no choice, so code that meets it can't change a bill.
pub proof fn only_one_bill_is_right(
  month: [Traffic],
  emergencies: [Period],
  bill: Bill,
  other: [Traffic],
  other_emergencies: [Period],
  other_bill: Bill,
  terms: Terms,
) {
  require count_alike(month, emergencies, other, other_emergencies)
  require is_right(bill, month, emergencies, terms)
  require is_right(other_bill, other, other_emergencies, terms)

  claim bill == other_bill

  ranked_alike(month, emergencies, other, other_emergencies, terms.committed_mbps * 1_000_000)
  spec rate = if bill.price_setter is some(setter) { summed(setter) } else { 0 }
  spec other_rate = if other_bill.price_setter is some(setter) { summed(setter) } else { 0 }
  ranked_alike(month, emergencies, other, other_emergencies, rate)
  ranked_alike(month, emergencies, other, other_emergencies, rate - 1)
  fewer_are_busier(other, other_emergencies, other, other_emergencies, other_rate, rate - 1)
  fewer_are_busier(other, other_emergencies, other, other_emergencies, rate, other_rate - 1)

  // If either rate were lower, too many intervals would be busier than it. And both bills show the
  // earliest interval at that rate.
  prove rate == other_rate
}

proof fn ranked_alike(
  month: [Traffic],
  emergencies: [Period],
  other: [Traffic],
  other_emergencies: [Period],
  rate: Int,
) {
  require count_alike(month, emergencies, other, other_emergencies)

  claim month.filter(traffic => counts(traffic, emergencies))
    == other.filter(traffic => counts(traffic, other_emergencies))
  claim busier_than(month, emergencies, rate) == busier_than(other, other_emergencies, rate)
  claim busier_than(month, emergencies, rate)
    <= month.count(traffic => counts(traffic, emergencies))
  claim month.count(traffic => counts(traffic, emergencies))
    == other.count(traffic => counts(traffic, other_emergencies))

  if month.size > 0 {
    last = month.size - 1
    ranked_alike(month[..last], emergencies, other[..last], other_emergencies, rate)
  }
}

// A customer who is shown that some bursts remain can have any traffic at all in that many
// intervals, and still pay only the fee.
pub proof fn remaining_bursts_are_free(
  now: [Traffic],
  later: [Traffic],
  emergencies: [Period],
  terms: Terms,
) {
  require later.size == now.size

  claim if 0 < differences(now, later) <= bill_for(now, emergencies, terms).bursts_remaining() {
    bill_for(later, emergencies, terms).total == terms.monthly_fee
  }

  each_difference_is_one_burst(now, later, emergencies, terms.committed_mbps * 1_000_000)
}

spec fn differences(now: [Traffic], later: [Traffic]) -> Int {
  range_list(0, now.size).count(at => now.get(at) != later.get(at))
}

proof fn each_difference_is_one_burst(
  now: [Traffic],
  later: [Traffic],
  emergencies: [Period],
  rate: Int,
) {
  require later.size == now.size

  claim busier_than(later, emergencies, rate)
    <= busier_than(now, emergencies, rate) + differences(now, later)

  if now.size > 0 {
    each_difference_is_one_burst(now[..now.size - 1], later[..now.size - 1], emergencies, rate)
  }
}
