// Ranks a month's intervals, and works out its bill.
part proofs/bill_theorems, proofs/bill_lemmas

import ./pricing { exact_burst_cost, Terms, Usd }
import ./traffic { reaches, Period, Traffic }

// The bill if no more traffic arrives. That's the lowest that is still possible.
pub data Bill {
  free_bursts: Size,
  bursts: Size,            // ranked intervals above the committed rate
  price_setter: Traffic?,  // none if every ranked interval is forgiven
  burst_charge: Usd,
  total: Usd,
}

pub fn Bill.bursts_remaining(self) -> Int {
  claim if @bursts <= @free_bursts { @bursts + result == @free_bursts } else { result == 0 }

  max(@free_bursts - @bursts, 0)
}

pub fn is_excused(traffic: Traffic, emergencies: [Period]) -> Bool {
  claim result == any period in emergencies { reaches(period, traffic.interval) }

  emergencies.any(period => period.excuses(traffic.interval))
}

// An interval with no samples isn't ranked, since a rate of zero would be invented.
fn is_ranked(traffic: Traffic, emergencies: [Period]) -> Bool {
  not traffic.samples.is_empty() and not is_excused(traffic, emergencies)
}

// The next five are the claims' own words, and share no code with what they check.
pub spec fn summed(traffic: Traffic) -> Int {
  traffic.samples.sum(sample => sample.bits_per_second)
}

spec fn counts(traffic: Traffic, emergencies: [Period]) -> Bool {
  traffic.samples.size > 0 and every period in emergencies { not reaches(period, traffic.interval) }
}

spec fn busier_than(month: [Traffic], emergencies: [Period], rate: Int) -> Int {
  month.count(traffic => counts(traffic, emergencies) and summed(traffic) > rate)
}

spec fn earliest_at(month: [Traffic], emergencies: [Period], rate: Int) -> Traffic? {
  month
    .filter(traffic => counts(traffic, emergencies))
    .first_where(traffic => summed(traffic) == rate)
}

pub spec fn is_right(bill: Bill, month: [Traffic], emergencies: [Period], terms: Terms) -> Bool {
  bill.free_bursts == month.size * terms.free_burst_percent.units / 10_000
    and bill.bursts == busier_than(month, emergencies, terms.committed_mbps * 1_000_000)
    and bill.total.units == terms.monthly_fee.units + bill.burst_charge.units
    and bill.burst_charge >= 0
    and if bill.price_setter is some(setter) {
      // It's one of the month's measured intervals, outside every emergency, and the earliest of
      // those with its total. All that are busier are free, and there aren't enough free bursts to
      // forgive its own total too.
      month.has(setter)
        and counts(setter, emergencies)
        and earliest_at(month, emergencies, summed(setter)) == setter
        and busier_than(month, emergencies, summed(setter)) <= bill.free_bursts
        and busier_than(month, emergencies, summed(setter) - 1) > bill.free_bursts
        and -50_000_000
          < bill.burst_charge.units * 100_000_000 - exact_burst_cost(terms, summed(setter))
          <= 50_000_000
    } else {
      month.count(traffic => counts(traffic, emergencies)) <= bill.free_bursts
        and bill.burst_charge == 0
    }
}

// Rules 1 and 2. `month` has each of the month's intervals in order, including those that are still
// to come.
pub fn bill_for(month: [Traffic], emergencies: [Period], terms: Terms) -> Bill {
  claim is_right(result, month, emergencies, terms)

  // Nobody who stays within their free bursts pays more than the fee, and nobody pays less.
  claim if result.bursts <= result.free_bursts { result.total == terms.monthly_fee }
  claim result.total >= terms.monthly_fee

  // One burst more than that, and the month is billed above the committed rate.
  claim if result.bursts > result.free_bursts {
    result.price_setter is some(setter) and summed(setter) > terms.committed_mbps * 1_000_000
  }

  free_bursts = terms.free_bursts(month.size)
  ranked = month.filter(traffic => is_ranked(traffic, emergencies))
  prove ranked == month.filter(traffic => counts(traffic, emergencies))
  committed = terms.committed_bits_per_second()
  bursts = ranked.count(traffic => traffic.total() > committed)
  prove bursts == ranked.count(traffic => summed(traffic) > committed)
  prove bursts == busier_than(month, emergencies, committed)
  price_setter = busiest_after(ranked, free_bursts)
  spec rate = if price_setter is some(setter) { summed(setter) } else { 0 }
  prove ranked.count(traffic => summed(traffic) > rate) == busier_than(month, emergencies, rate)
  prove ranked.count(traffic => summed(traffic) > rate - 1)
    == busier_than(month, emergencies, rate - 1)
  prove if price_setter is not none { earliest_at(month, emergencies, rate) == price_setter }
  proof fewer_are_busier(month, emergencies, month, emergencies, committed, rate - 1)
  proof fewer_are_busier(month, emergencies, month, emergencies, rate, committed)
  burst_charge: Usd = if price_setter is some(setter) {
    terms.burst_charge(setter.total())
  } else {
    0
  }

  Bill { free_bursts, bursts, price_setter, burst_charge, total: terms.monthly_fee + burst_charge }
}

// Returns the busiest interval that's left once `forgiven` are set aside. If several have that
// total, it's the earliest of them.
fn busiest_after(ranked: [Traffic], forgiven: Size) -> Traffic? {
  claim (result is none) == (ranked.size <= forgiven)
  claim if result is some(found) {
    ranked.has(found)
      and ranked.first_where(traffic => summed(traffic) == summed(found)) == found
      and ranked.count(traffic => summed(traffic) > summed(found)) <= forgiven
      and ranked.count(traffic => summed(traffic) > summed(found) - 1) > forgiven
  }

  if ranked.size <= forgiven { return none }
  totals = ranked.map(traffic => traffic.total()).sorted()
  at = totals.size - 1 - forgiven
  rate = totals[at]
  proof place_is_rank(totals, at)
  proof sorting_keeps_counts(ranked, totals, rate)
  proof sorting_keeps_counts(ranked, totals, rate - 1)
  ranked.first_where(traffic => traffic.total() == rate)
}
