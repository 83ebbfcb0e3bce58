// Ranks a month's intervals, and works out its bill.
import ./pricing { Terms, Usd }
import ./traffic { Period, Traffic }

// The bill if no more traffic arrives. That's the lowest that is still possible.
pub data Bill {
  free_bursts: Size,
  bursts: Size,            // ranked intervals above the committed rate
  price_setter: Traffic?,  // none if every ranked interval is forgiven
  burst_charge: Usd,
  total: Usd,
}

pub fn Bill.bursts_remaining(self) -> Int { max(@free_bursts - @bursts, 0) }

pub fn is_excused(traffic: Traffic, emergencies: [Period]) -> Bool {
  emergencies.any(period => period.excuses(traffic.interval))
}

// An interval with no samples isn't ranked, since a rate of zero would be invented.
fn is_ranked(traffic: Traffic, emergencies: [Period]) -> Bool {
  not traffic.samples.is_empty() and not is_excused(traffic, emergencies)
}

// `month` has each of the month's intervals in order, including those that are still to come.
pub fn bill_for(month: [Traffic], emergencies: [Period], terms: Terms) -> Bill {
  free_bursts = terms.free_bursts(month.size)
  ranked = month.filter(traffic => is_ranked(traffic, emergencies))
  committed = terms.committed_bits_per_second()
  bursts = ranked.count(traffic => traffic.total() > committed)
  price_setter = busiest_after(ranked, free_bursts)
  burst_charge: Usd = if price_setter is some(setter) {
    terms.burst_charge(setter.total())
  } else {
    0
  }

  Bill { free_bursts, bursts, price_setter, burst_charge, total: terms.monthly_fee + burst_charge }
}

// Returns the busiest interval that's left once `forgiven` are set aside. If several have that
// total, it's the earliest of them.
fn busiest_after(ranked: [Traffic], forgiven: Size) -> Traffic? {
  if ranked.size <= forgiven { return none }
  totals = ranked.map(traffic => traffic.total()).sorted()
  rate = totals[totals.size - 1 - forgiven]
  ranked.first_where(traffic => traffic.total() == rate)
}
