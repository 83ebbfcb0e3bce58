// The stored data, and the rules that every change to it has to pass.
import error
import time { YearMonth }
import server/saved_state { Tx }
import server/store
import ./intervals { Interval, Span }
import ./names { Label }
import ./pricing { Terms }
import ./roles { Role }
import ./traffic { Period, Sample, Traffic }

pub data Customer { name: Label }

// What holds from one month until the customer's next Contract. With no terms, there's no service.
pub data Contract { terms: Terms? }

// The samples of one customer's interval, in the order of their stations, and at most one from
// each.
pub data Measured { samples: List<Sample> }
  where every at in 1..@samples.size { @samples[at - 1].station < @samples[at].station }

// An emergency applies to every customer.
pub data Emergency { period: Period, reason: Label }

// Only the hash of a key's token is stored.
pub data IssuedKey { hash: Text, label: Label, role: Role }
pub data KeyIndexes { hash: store.Index<Text> }

KeyIndexes is store.Indexes<Text, IssuedKey> {
  fn add_keys(edit self, _id: Text, key: IssuedKey) { @hash.add_unique(key.hash) }
}

pub type State {
  pub customers: store.Table<Text, Customer> = store.Table(),
  pub contracts: store.Table<(Text, YearMonth), Contract> = store.Table(),  // by customer
  // By customer. This grows by 105,000 rows a year for each, so it's kept on disk.
  pub traffic: store.Table<(Text, Interval), Measured, store.OnDisk> = store.Table(),
  pub emergencies: store.Table<Text, Emergency> = store.Table(),
  pub keys: store.Table<Text, IssuedKey, store.InMemory, KeyIndexes> = store.Table(),
  pub closed_through: YearMonth? = none,  // the last month whose bills are final
}

pub State is store.Tables

pub const database = saved_state.Database<State>.new()

pub fn State.is_closed(self, month: YearMonth) -> Bool {
  @closed_through is some(last) and month <= last
}

pub fn State.is_open(self, interval: Interval) -> Bool {
  last = @closed_through else return true
  interval >= intervals.of_month(last).end
}

// Returns the intervals in closed months that an emergency excuses, or none if there are none.
pub fn State.closed_part(self, emergency: Emergency?) -> Span? {
  (try emergency).period.excused_before(intervals.of_month(try @closed_through).end)
}

// Returns none if the customer has no service in that month.
pub fn State.terms_in(self, customer: Str, month: YearMonth) -> Terms? {
  latest = @contracts.all().under(customer).through((customer, month)).reversed().limit(1).values()
  (try latest.first()).terms
}

// Returns each of the span's intervals in order, with whatever samples the customer has in it.
pub fn State.traffic_in(self, customer: Str, span: Span) -> List<Traffic> {
  var found =
    List.filled_by(span.size(), at => Traffic { interval: span.first + Interval(at), samples: [] })
  for row in @traffic.all().from((customer, span.first)).before((customer, span.end)) {
    found[Int(row.key().1 - span.first)].samples = row.value().samples
  }

  found
}

// Returns the times of the emergencies that excuse any of the span's intervals.
pub fn State.emergencies_in(self, span: Span) -> List<Period> {
  @emergencies.all()
    .values()
    .map(emergency => emergency.period)
    .filter(period => period.touches(span))
}

pub State is saved_state.Stored {
  // A key may be revoked while a request that used it is waiting for its turn.
  fn check_caller(self, user: saved_state.AppUser, _now: Moment) {
    hash = user.key_hash else return
    if @keys.find(it => it.hash, hash) is none { fail error.new(401, code: "key_revoked") }
  }

  // A bill isn't stored, but is worked out from terms, samples and emergencies. So these rules are
  // what makes a closed month's bill final.
  fn rules(before: State, after: State, edit tx: Tx) {
    // A new table won't compile until it's listed here.
    State { contracts, traffic, emergencies, closed_through: _, customers: _, keys: _ } = after

    stays_closed = if before.closed_through is some(month) { after.is_closed(month) } else { true }
    kept_closed = tx.keeps_rule("a closed month is never reopened", stays_closed)
    proved require kept_closed

    terms_are_open =
      contracts.all_changes(before.contracts, ((_, from), _, _) => not before.is_closed(from))
    kept_terms = tx.keeps_rule("a closed month's terms never change", terms_are_open)
    proved require kept_terms

    samples_are_open =
      traffic.all_changes(before.traffic, ((_, interval), _, _) => before.is_open(interval))
    kept_samples = tx.keeps_rule("a closed month's samples never change", samples_are_open)
    proved require kept_samples

    excuses_are_open = emergencies.all_changes(before.emergencies, (_, was, now) => {
      before.closed_part(was) == before.closed_part(now)
    })

    kept_excuses = tx.keeps_rule("what's excused in a closed month never changes", excuses_are_open)
    proved require kept_excuses
  }
}
