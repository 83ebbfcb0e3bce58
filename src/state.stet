// The tables of stored data, and which months are closed.
part state/lookups, state/rules, state/invariants, proofs/state_theorems

import error
import time { YearMonth }
import server/saved_state { Tx }
import server/store { Indexes, Place, SavedKey }
import ./coverage { samples_give_cover, scope_at, Scope }
import ./intervals { Interval, Span }
import ./names { Label, StationId }
import ./pricing { Terms }
import ./roles { Role }
import ./traffic { Period, Sample, Traffic }

pub data Customer { name: Label }

// What holds from one month until the customer's next Contract. With no terms, there's no service.
pub data Contract { terms: Terms? }

// The samples of one customer's interval, in the order of their stations, and at most one from
// each.
pub data Measured { samples: List<Sample> }
  where every at in 1..@samples.size { @samples[at - 1].station < @samples[at].station }

// Marks a sample that an engineer has discarded. Its key says which.
pub data Discard {}

// Each report reads every emergency, so its lists are shared and not copied.
pub data Emergency { period: Period, reason: Label, scope: Frozen<Scope> = Frozen.of(Scope {}) }

// Only the hash of a key's token is stored.
pub data IssuedKey { hash: Text, label: Label, role: Role }
pub data KeyIndexes { hash: store.Index<Text> }

KeyIndexes is store.Indexes<Text, IssuedKey> {
  fn add_keys(edit self, _id: Text, key: IssuedKey) { @hash.add_unique(key.hash) }
}

// The months that were closed before a release let samples give cover, if any were.
pub data WithoutSampleCover { through: YearMonth? }

pub type State {
  pub customers: store.Table<Text, Customer> = store.Table(),
  pub contracts: store.Table<(Text, YearMonth), Contract> = store.Table(),  // by customer
  // By customer. This grows by 105,000 rows a year for each, so it's kept on disk.
  pub traffic: store.Table<(Text, Interval), Measured, store.OnDisk> = store.Table(),
  pub discards: store.Table<(Text, Sample), Discard> = store.Table(),  // by customer
  pub emergencies: store.Table<Text, Emergency> = store.Table(),
  pub keys: store.Table<Text, IssuedKey, store.InMemory, KeyIndexes> = store.Table(),
  pub closed_through: YearMonth? = none,  // the last month whose bills are final
  // This is none until a release in which samples give cover closes a month.
  pub without_sample_cover: WithoutSampleCover? = none,
}

pub State is store.Tables { without_sample_cover as "earlier_closes" }

pub const database = saved_state.Database<State>.new()

pub fn State.is_closed(self, month: YearMonth) -> Bool {
  @closed_through is some(last) and month <= last
}

// Closes this month, and all before it.
pub fn State.close(edit self, month: YearMonth) {
  claim @is_closed(month)
  claim every other: YearMonth {
    samples_give_cover(self, other) == samples_give_cover(old self, other)
  }

  if @is_closed(month) { return }
  @without_sample_cover = WithoutSampleCover { through: @last_month_without_sample_cover() }
  @closed_through = month
}

// Returns the last month that was closed by a release in which samples gave no cover, if any was.
pub fn State.last_month_without_sample_cover(self) -> YearMonth? {
  if @without_sample_cover is some(months) { months.through } else { @closed_through }
}

pub fn State.is_open(self, interval: Interval) -> Bool {
  // The rules and the routes both call this, so only this claim would notice a mistake in it.
  claim every month: YearMonth {
    if intervals.of_month(month).first <= interval < intervals.of_month(month).end {
      result == not (@closed_through is some(last) and month <= last)
    }
  }

  last = @closed_through else return true
  interval >= intervals.of_month(last).end
}

// Returns the intervals in closed months that an emergency excuses, and whom it's for. It's none if
// there are no such intervals.
pub fn State.closed_part(self, emergency: Emergency?) -> (Span, Scope)? {
  Emergency { period, scope, .. } = try emergency
  (try period.excused_before(intervals.of_month(try @closed_through).end), scope)
}
