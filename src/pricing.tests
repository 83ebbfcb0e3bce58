fn gigabit() -> Terms {
  Terms { stations: ["nassau"], committed_mbps: 1000, monthly_fee: 4000, burst_price_per_mbps: 5.5 }
}

test "five percent of a month's intervals are free, unless the contract says otherwise" {
  expect gigabit().free_bursts(8640) == 432
  expect gigabit().free_bursts(8928) == 446
  expect Terms { ..gigabit(), free_burst_percent: 2.5 }.free_bursts(8064) == 201
  expect Terms { ..gigabit(), free_burst_percent: 0 }.free_bursts(8064) == 0
}

test "only the rate above the commitment is charged, to the nearest cent" {
  expect gigabit().burst_charge(0) == 0
  expect gigabit().burst_charge(1_000_000_000) == 0
  expect gigabit().burst_charge(1_200_000_000) == 1100
  expect gigabit().burst_charge(1_000_009_999) == 0.05
  expect gigabit().burst_charge(1_000_010_000) == 0.06
}

test "the highest price of the fastest traffic is exact" {
  terms = Terms { ..gigabit(), committed_mbps: 0, burst_price_per_mbps: 10_000 }
  expect terms.burst_charge(32 * 100_000_000_000_000) == 32_000_000_000_000
}

// From 2000 Mbps, it's $4.40 and not $5.50. So 1800 Mbps costs as much as 2000.
fn discounted() -> Terms {
  Terms { ..gigabit(), volume: Volume { from_mbps: 2000, price_per_mbps: 4.4 } }
}

test "from its threshold, a volume price is for all of the rate above the commitment" {
  expect discounted().burst_charge(1_000_000_000) == 0
  expect discounted().burst_charge(1_200_000_000) == 1100
  expect discounted().burst_charge(2_000_000_000) == 4400
  expect discounted().burst_charge(2_000_012_499) == 4400.05
  expect discounted().burst_charge(2_000_012_500) == 4400.06
  expect discounted().burst_charge(3_000_000_000) == 8800
}

test "a rate below the threshold never costs more than the threshold does" {
  expect discounted().burst_charge(1_799_990_000) == 4399.95
  for rate in [1_800_000_000, 1_800_010_000, 1_999_999_999] {
    expect discounted().burst_charge(rate) == 4400
  }
}

test "the highest volume price of the fastest traffic is exact" {
  volume = Volume { from_mbps: 100_000_000, price_per_mbps: 9999.9999 }
  terms = Terms { ..gigabit(), committed_mbps: 0, burst_price_per_mbps: 10_000, volume }
  expect terms.burst_charge(32 * 100_000_000_000_000) == 31_999_999_680_000
}

test "terms list each station once" {
  stations = each(`[]`, `["nassau","nassau"]`, `["Nassau"]`)
  text = json.encode(gigabit()).replace(`["nassau"]`, stations)
  expect json.try_decode<Terms>(json.encode(gigabit())) == gigabit()
  expect json.try_decode<Terms>(text) is none
}
