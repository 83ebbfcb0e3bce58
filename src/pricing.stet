// A contract's terms, and what they charge for a month.
import json { Json }
import ./names { StationId }

pub type Usd = Decimal(2)
pub type FineUsd = Decimal(4)
pub type Percent = Decimal(2)

pub type Mbps = Int where 0 <= it <= 100_000_000
pub type Fee = Usd where 0 <= it <= 1_000_000_000
pub type BurstPrice = FineUsd where 0 <= it <= 10_000
pub type FreeShare = Percent where 0 <= it < 100

pub type Stations = List<StationId>
  where 1 <= it.size <= 32 and Set.of(it).size == it.size, "must be 1 to 32 different stations"

pub type VolumePrice = FineUsd where it > 0

// A lower price, in place of the burst price, for a month that's billed at `from_mbps` or more.
pub data Volume { from_mbps: Mbps, price_per_mbps: VolumePrice }

pub data Terms is Json {
  stations: Stations,  // where the customer's traffic lands
  committed_mbps: Mbps,
  monthly_fee: Fee,                  // pays for the committed rate
  burst_price_per_mbps: BurstPrice,  // for the part of the billed rate that's above it
  free_burst_percent: FreeShare = 5,
  volume: Volume? = none,
}
  where if @volume is some(offer) { offer.from_mbps > @committed_mbps },
    "must have a volume.from_mbps that's above committed_mbps",
    if @volume is some(offer) { offer.price_per_mbps < @burst_price_per_mbps },
    "must have a volume.price_per_mbps that's below burst_price_per_mbps"

pub fn Terms.committed_bits_per_second(self) -> Int { @committed_mbps * 1_000_000 }

// Returns how many of a month's intervals are forgiven.
pub fn Terms.free_bursts(self, intervals_in_month: Size) -> Size {
  // It's the contract's percentage of the month, rounded down.
  claim result * 10_000 <= intervals_in_month * @free_burst_percent.units < (result + 1) * 10_000

  Int(i128(intervals_in_month) * @free_burst_percent.units / 10_000)
}

// A price's unit is a hundredth of a cent, and it's for a million bits per second.
const parts_per_cent = 100_000_000

// What a billed rate costs on top of the fee, exactly, in hundred-millionths of a cent.
pub spec fn exact_burst_cost(terms: Terms, bits_per_second: Int) -> Int {
  above = max(bits_per_second - terms.committed_mbps * 1_000_000, 0)
  at_burst_price = above * terms.burst_price_per_mbps.units
  volume = terms.volume else return at_burst_price
  if bits_per_second >= volume.from_mbps * 1_000_000 { return above * volume.price_per_mbps.units }
  at_threshold = (volume.from_mbps - terms.committed_mbps) * 1_000_000 * volume.price_per_mbps.units
  min(at_burst_price, at_threshold)
}

// Returns what a month that's billed at this rate costs on top of the monthly fee.
pub fn Terms.burst_charge(self, bits_per_second: Int) -> Usd {
  // It's the exact cost to the nearest cent, and half a cent rounds up.
  claim -50_000_000
    < result.units * 100_000_000 - exact_burst_cost(self, bits_per_second)
    <= 50_000_000

  committed = @committed_bits_per_second()
  if bits_per_second <= committed { return 0 }
  var cost = i128(bits_per_second - committed) * @burst_price_per_mbps.units
  if @volume is some(volume) {
    // A lower rate pays for `from_mbps` if that's cheaper. Otherwise more traffic could lower a
    // bill, and an emergency could raise one (rules 5 and 10 in NOTES.md).
    paid_for = max(bits_per_second, volume.from_mbps * 1_000_000)
    cost = min(cost, i128(paid_for - committed) * volume.price_per_mbps.units)
  }

  Usd.units(Int((cost + parts_per_cent / 2) / parts_per_cent))
}
