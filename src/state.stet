// The stored data, and the rules that every change to it has to pass.
import error
import time { YearMonth }
import server/saved_state { Tx }
import server/store
import ./coverage { samples_give_cover, scope_at, Scope }
import ./intervals { Interval, Span }
import ./names { Label, StationId }
import ./pricing { Terms }
import ./roles { Role }
import ./traffic { Period, Sample, Traffic }

pub data Customer { name: Label }

// What holds from one month until the customer's next Contract. With no terms, there's no service.
pub data Contract { terms: Terms? }

// The samples of one customer's interval, in the order of their stations, and at most one from
// each.
pub data Measured { samples: List<Sample> }
  where every at in 1..@samples.size { @samples[at - 1].station < @samples[at].station }

// Returns whether every sample in `part` is in `whole` too.
fn has_all(whole: Measured?, part: Measured?) -> Bool {
  measured = part else return true
  measured.samples.all(sample => has_sample(whole, sample))
}

fn has_sample(row: Measured?, sample: Sample) -> Bool {
  row is some(measured) and measured.samples.has(sample)
}

// Marks a sample that an engineer has discarded. Its key says which.
pub data Discard {}

// Each report reads every emergency, so its lists are shared and not copied.
pub data Emergency { period: Period, reason: Label, scope: Frozen<Scope> = Frozen.of(Scope {}) }

// Only the hash of a key's token is stored.
pub data IssuedKey { hash: Text, label: Label, role: Role }
pub data KeyIndexes { hash: store.Index<Text> }

KeyIndexes is store.Indexes<Text, IssuedKey> {
  fn add_keys(edit self, _id: Text, key: IssuedKey) { @hash.add_unique(key.hash) }
}

// The months that were closed before a release let samples give cover, if any were.
pub data WithoutSampleCover { through: YearMonth? }

pub type State {
  pub customers: store.Table<Text, Customer> = store.Table(),
  pub contracts: store.Table<(Text, YearMonth), Contract> = store.Table(),  // by customer
  // By customer. This grows by 105,000 rows a year for each, so it's kept on disk.
  pub traffic: store.Table<(Text, Interval), Measured, store.OnDisk> = store.Table(),
  pub discards: store.Table<(Text, Sample), Discard> = store.Table(),  // by customer
  pub emergencies: store.Table<Text, Emergency> = store.Table(),
  pub keys: store.Table<Text, IssuedKey, store.InMemory, KeyIndexes> = store.Table(),
  pub closed_through: YearMonth? = none,  // the last month whose bills are final
  // This is none until a release in which samples give cover closes a month.
  pub without_sample_cover: WithoutSampleCover? = none,
}

pub State is store.Tables { without_sample_cover as "earlier_closes" }

pub const database = saved_state.Database<State>.new()

pub fn State.is_closed(self, month: YearMonth) -> Bool {
  @closed_through is some(last) and month <= last
}

// Closes this month, and all before it.
pub fn State.close(edit self, month: YearMonth) {
  claim @is_closed(month)
  claim every other: YearMonth {
    samples_give_cover(self, other) == samples_give_cover(old self, other)
  }

  if @is_closed(month) { return }
  @without_sample_cover = WithoutSampleCover { through: @last_month_without_sample_cover() }
  @closed_through = month
}

// Returns the last month that was closed by a release in which samples gave no cover, if any was.
pub fn State.last_month_without_sample_cover(self) -> YearMonth? {
  if @without_sample_cover is some(months) { months.through } else { @closed_through }
}

pub fn State.is_open(self, interval: Interval) -> Bool {
  // The rules and the routes both call this, so only this claim would notice a mistake in it.
  claim every month: YearMonth {
    if intervals.of_month(month).first <= interval < intervals.of_month(month).end {
      result == not (@closed_through is some(last) and month <= last)
    }
  }

  last = @closed_through else return true
  interval >= intervals.of_month(last).end
}

// Returns the intervals in closed months that an emergency excuses, and whom it's for. It's none if
// there are no such intervals.
pub fn State.closed_part(self, emergency: Emergency?) -> (Span, Scope)? {
  Emergency { period, scope, .. } = try emergency
  (try period.excused_before(intervals.of_month(try @closed_through).end), scope)
}

// The customer has a contract that's dated `from`, and it's their latest by `month`.
pub spec fn State.is_in_force(self, customer: Str, from: YearMonth, month: YearMonth) -> Bool {
  from <= month and @contracts.row((customer, from)) is not none and every later: YearMonth {
    if from < later <= month { @contracts.row((customer, later)) is none }
  }
}

// These are the terms of the contract in force. They're none if no contract is dated that early.
pub spec fn State.has_terms(self, customer: Str, month: YearMonth, terms: Terms?) -> Bool {
  (any from: YearMonth {
    @is_in_force(customer, from, month) and @contracts.row((customer, from)) == Contract { terms }
  })
    or terms is none and every from: YearMonth {
      if from <= month { @contracts.row((customer, from)) is none }
    }
}

// A customer's service in one month, which is what a bill is for.
pub data MonthOfService { customer: Str, month: YearMonth, terms: Terms }

// These are the customer's terms for that month.
pub spec fn State.serves(self, service: MonthOfService) -> Bool {
  @has_terms(service.customer, service.month, service.terms)
}

pub spec fn State.samples_at(self, customer: Str, interval: Interval) -> [Sample] {
  if @traffic.row((customer, interval)) is some(measured) { measured.samples } else { [] }
}

// Some interval of the month has a saved sample of the customer's from this station.
pub spec fn State.has_sample_from(self, customer: Str, month: YearMonth, station: Str) -> Bool {
  any interval: Interval {
    intervals.of_month(month).first <= interval < intervals.of_month(month).end
      and any sample in @samples_at(customer, interval) { sample.station == station }
  }
}

pub spec fn State.is_discarded(self, customer: Str, sample: Sample) -> Bool {
  @discards.row((customer, sample)) is not none
}

// The list has each of the span's intervals in order, with just the customer's saved samples.
pub spec fn State.has_traffic(self, customer: Str, span: Span, list: [Traffic]) -> Bool {
  list.size == max(Int(span.end) - Int(span.first), 0) and every at, traffic in list {
    Int(traffic.interval) == Int(span.first) + at
      and traffic.samples == @samples_at(customer, traffic.interval)
  }
}

// Returns none if the customer has no service in that month.
pub fn State.terms_in(self, customer: Str, month: YearMonth) -> Terms? {
  claim @has_terms(customer, month, result)

  // A proof can't follow `through` on a month, so this steps over any later contracts.
  for row in @contracts.all().under(customer).reversed() {
    invariant every dated: YearMonth {
      if dated <= month and @contracts.row((customer, dated)) is not none {
        _rest.rows_left().get((customer, dated)) is not none
      }
    }

    (_, from) = row.key()
    if from <= month {
      prove @is_in_force(customer, from, month)
      return row.value().terms
    }
  }

  none
}

// Returns each of the span's intervals in order, with whatever samples the customer has in it.
pub fn State.traffic_in(self, customer: Str, span: Span) -> List<Traffic> {
  claim @has_traffic(customer, span, result)

  var found =
    List.filled_by(span.size(), at => Traffic { interval: span.first + Interval(at), samples: [] })
  for row in @traffic.all().from((customer, span.first)).before((customer, span.end)) {
    invariant found.size == span.size()
    invariant every key: (Text, Interval) {
      if _rest.rows_left().get(key) is some(measured) {
        key.0 == customer and span.first <= key.1 < span.end and @traffic.row(key) == measured
      }
    }

    invariant every at, traffic in found {
      Int(traffic.interval) == Int(span.first) + at
        and (_rest.rows_left().get((customer, traffic.interval)) is not none
          or traffic.samples == @samples_at(customer, traffic.interval))
    }

    found[Int(row.key().1 - span.first)].samples = row.value().samples
  }

  found
}

// Returns the first of the span's intervals in which the customer has a saved sample.
pub fn State.first_sampled(self, customer: Str, span: Span) -> Interval? {
  claim if result is some(found) {
    span.first <= found < span.end and @samples_at(customer, found).size > 0
  }

  claim every interval: Interval {
    if span.first <= interval < span.end and @samples_at(customer, interval).size > 0 {
      result is some(found) and found <= interval
    }
  }

  for row in @traffic.all().from((customer, span.first)).before((customer, span.end)) {
    invariant every interval: Interval {
      if span.first <= interval < span.end and @samples_at(customer, interval).size > 0 {
        _rest.rows_left().get((customer, interval)) is not none
      }
    }

    // A discard can leave a row with no samples.
    if not row.value().samples.is_empty() { return row.key().1 }
  }

  none
}

// Returns the state as it would be if this emergency were withdrawn.
pub fn State.without_emergency(self, id: Str) -> State {
  claim result.emergencies.row(id) is none and result.emergencies.differs_only_at(@emergencies, id)
  claim identical(result, State { ..self, emergencies: result.emergencies })

  var withdrawn = copy self
  withdrawn.emergencies.remove(id)
  withdrawn
}

pub spec fn State.differs_only_in_traffic(self, other: State) -> Bool {
  identical(self, State { ..other, traffic: @traffic })
}

// It has every sample that was there `before`, and nothing but its samples has changed.
pub spec fn State.only_adds_samples_to(self, before: State) -> Bool {
  @differs_only_in_traffic(before) and every customer: Text {
    every interval: Interval {
      every sample in before.samples_at(customer, interval) {
        @samples_at(customer, interval).has(sample)
      }
    }
  }
}

// Each sample that wasn't there `before` is from a station in its customer's terms for its month.
pub spec fn State.adds_under_contract_to(self, before: State) -> Bool {
  every customer: Text {
    every interval: Interval {
      every sample in @samples_at(customer, interval) {
        before.samples_at(customer, interval).has(sample)
          or before.is_contracted(customer, interval, sample.station)
      }
    }
  }
}

spec fn State.is_contracted(self, customer: Str, interval: Interval, station: StationId) -> Bool {
  every month: YearMonth {
    if intervals.of_month(month).first <= interval < intervals.of_month(month).end {
      any terms: Terms {
        @has_terms(customer, month, terms) and terms.stations.has(station)
      }
    }
  }
}

pub spec fn State.is_aligned(self) -> Bool {
  every customer: Text {
    every interval: Interval {
      every sample in @samples_at(customer, interval) {
        intervals.nearest(sample.start) == interval
      }
    }
  }
}

pub proof fn new_state_is_aligned() { claim State {}.is_aligned() }

// No discarded sample is among those that reports are made from.
pub spec fn State.omits_discarded(self) -> Bool {
  every customer: Text {
    every interval: Interval {
      every sample in @samples_at(customer, interval) { not @is_discarded(customer, sample) }
    }
  }
}

// This covers a new store, and one from a release that remembered no discards.
pub proof fn starts_with_none_discarded(state: State) {
  claim State { ..state, discards: store.Table() }.omits_discarded()
}

// All that a bill is made from is as it was `before`, in each month that was closed then.
pub spec fn State.keeps_closed_months(self, before: State) -> Bool {
  (if before.closed_through is some(month) { @is_closed(month) })
    and @last_month_without_sample_cover() == before.last_month_without_sample_cover()
    and (every id: Text {
      if before.customers.row(id) is not none { @customers.row(id) is not none }
    })
    and (every key: (Text, YearMonth) {
      if before.is_closed(key.1) { @contracts.row(key) == before.contracts.row(key) }
    })
    and (every key: (Text, Interval) {
      if not before.is_open(key.1) { @traffic.row(key) == before.traffic.row(key) }
    })
    and every id: Text {
      every interval: Interval {
        if not before.is_open(interval) {
          scope_at(self, id, interval) == scope_at(before, id, interval)
        }
      }
    }
}

// Each change keeps the closed months, so any number of changes do.
pub proof fn closed_months_stay_kept(first: State, second: State, third: State) {
  require second.keeps_closed_months(first), third.keeps_closed_months(second)

  claim third.keeps_closed_months(first)
}

// Returns the role of the user that a change is made for, by the name that `access.sign_in` gave
// them.
fn State.role_of(self, user: Str) -> Role? {
  if user.starts_with("admin:") { return Role.admin }
  @keys.get(try user.strip_prefix("issued:"))?.role
}

// Returns whether this is the collector at a station that the customer has in the interval's month.
fn State.collects_for(self, role: Role?, customer: Str, interval: Interval, station: Str) -> Bool {
  role is some(:collector(at))
    and at.station == station
    and @terms_in(customer, interval.month()) is some(terms)
    and terms.stations.has(at.station)
}

pub State is saved_state.Stored {
  // A key may be revoked while a request that used it is waiting for its turn.
  fn check_caller(self, user: saved_state.AppUser, _now: Moment) {
    hash = user.key_hash else return
    if @keys.find(it => it.hash, hash) is none { fail error.new(401, code: "key_revoked") }
  }

  fn rules(before: State, after: State, edit tx: Tx) {
    // A new table won't compile until it's listed here.
    State {
      customers,
      contracts,
      traffic,
      discards,
      emergencies,
      keys,
      closed_through,
      without_sample_cover,
    } = after

    // A change only adds samples, unless it's a discard, which removes one and adds none. So to
    // replace a sample takes two changes, and nothing can drop samples as a side effect.
    only_adds = traffic.all_changes(before.traffic, (_, was, now) => has_all(now, was))
    none_lost = only_adds
      or traffic.all_changes(before.traffic, (_, was, now) => has_all(was, now))
        and traffic.total_change(before.traffic, measured => measured.samples.size) == -1
    kept_stored = tx.keeps_rule("a sample stays as it is until it's discarded", none_lost)
    proved require kept_stored

    are_aligned = traffic.all_changes(before.traffic, ((_, interval), was, now) => {
      measured = now else return true
      measured.samples.all(sample => {
        intervals.nearest(sample.start) == interval or has_sample(was, sample)
      })
    })

    kept_aligned = tx.keeps_rule("a sample is filed under its nearest interval", are_aligned)
    proved require kept_aligned

    are_remembered = only_adds or traffic.all_changes(before.traffic, ((customer, _), was, now) => {
      measured = was else return true
      measured.samples.all(sample => has_sample(now, sample) or discards.has((customer, sample)))
    })

    kept_remembered = tx.keeps_rule("every discard is remembered", are_remembered)
    proved require kept_remembered

    none_return = traffic.all_changes(before.traffic, ((customer, _), was, now) => {
      measured = now else return true
      measured.samples.all(
        sample => has_sample(was, sample) or not before.discards.has((customer, sample))
      )
    })

    kept_out = tx.keeps_rule("a discarded sample isn't saved again", none_return)
    proved require kept_out

    // To take a discard back is a change of its own, so nothing can forget one as a side effect.
    leaves_accounts = closed_through == before.closed_through
      and without_sample_cover == before.without_sample_cover
      and customers.all_changes(before.customers, (_, _, _) => false)
      and contracts.all_changes(before.contracts, (_, _, _) => false)
      and keys.all_changes(before.keys, (_, _, _) => false)
    leaves_emergencies = emergencies.all_changes(before.emergencies, (_, _, _) => false)
    discards_stay = discards.all_changes(before.discards, (_, _, now) => now is not none)
      or discards.all_changes(before.discards, (_, _, now) => now is none)
        and discards.total_change(before.discards, _ => 1) == -1
        and traffic.all_changes(before.traffic, (_, _, _) => false)
        and leaves_accounts
        and leaves_emergencies
    kept_discards = tx.keeps_rule("a discard stays until it's taken back", discards_stay)
    proved require kept_discards

    // A bill isn't stored, but is worked out from terms, samples and emergencies. So these rules
    // are what makes a closed month's bill final.
    stays_closed = if before.closed_through is some(month) { after.is_closed(month) } else { true }
    kept_closed = tx.keeps_rule("a closed month is never reopened", stays_closed)
    proved require kept_closed

    same_cover = after.last_month_without_sample_cover() == before.last_month_without_sample_cover()
    kept_cover = tx.keeps_rule("the months in which samples give cover never change", same_cover)
    proved require kept_cover

    terms_are_open =
      contracts.all_changes(before.contracts, ((_, from), _, _) => not before.is_closed(from))
    kept_terms = tx.keeps_rule("a closed month's terms never change", terms_are_open)
    proved require kept_terms

    samples_are_open =
      traffic.all_changes(before.traffic, ((_, interval), _, _) => before.is_open(interval))
    kept_samples = tx.keeps_rule("a closed month's samples never change", samples_are_open)
    proved require kept_samples

    excuses_are_open = emergencies.all_changes(before.emergencies, (_, was, now) => {
      before.closed_part(was) == before.closed_part(now)
    })

    kept_excuses = tx.keeps_rule("what's excused in a closed month never changes", excuses_are_open)
    proved require kept_excuses

    none_widen = emergencies.all_changes(before.emergencies, (_, was, now) => match (was, now) {
      (some(first), some(edited)) => first.scope.is_everyone() or not edited.scope.is_everyone()
      else => true
    })

    kept_scopes = tx.keeps_rule("an edit never widens an emergency to everyone", none_widen)
    proved require kept_scopes

    // One with no end would excuse the rest of the month, for good.
    have_ends = closed_through == before.closed_through
      or emergencies.all().values().all(emergency => {
        emergency.period.end is not none or after.closed_part(emergency) is none
      })

    kept_ends = tx.keeps_rule("a month never closes while an emergency in it has no end", have_ends)
    proved require kept_ends

    // Their closed bills would go with them.
    customers_stay = customers.all_changes(before.customers, (_, _, now) => now is not none)
    kept_customers = tx.keeps_rule("a customer is never removed", customers_stay)
    proved require kept_customers

    // The last three are only checked as the server runs, since a proof can't tell who signed in.
    role = before.role_of(tx.user_id)
    tx.guard_rule(
      "only an admin changes customers, terms or keys, or closes a month",
      role == Role.admin or leaves_accounts,
    )

    forgives_nothing =
      only_adds and leaves_emergencies and discards.all_changes(before.discards, (_, _, _) => false)
    tx.guard_rule(
      "only staff change an emergency, discard a sample or take that back",
      role is some(:admin | :engineer) or forgives_nothing,
    )

    from_collector = traffic.all_changes(before.traffic, ((customer, interval), was, now) => {
      measured = now else return true
      measured.samples.all(sample => {
        has_sample(was, sample) or before.collects_for(role, customer, interval, sample.station)
      })
    })

    tx.guard_rule("only its station's collector adds a sample, under a contract", from_collector)

    // src/bill_proofs.stet starts from these.
    if not tx.skips_proof {
      proved require after.keeps_closed_months(before)
      proved require if before.is_aligned() { after.is_aligned() }

      // Reports are made from the saved samples alone, so a discarded one counts in none.
      proved require if before.is_aligned() and before.omits_discarded() { after.omits_discarded() }
    }
  }
}
