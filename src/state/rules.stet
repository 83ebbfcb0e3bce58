// The rules that every change to the stored data has to pass. src/state.tests breaks each on
// purpose, and "Rule 3" and the like are the numbers in NOTES.md.
part of state

pub State is saved_state.Stored {
  // A key may be revoked while a request that used it is waiting for its turn.
  fn check_caller(self, user: saved_state.AppUser, _now: Moment) {
    hash = user.key_hash else return
    if @keys.find(it => it.hash, hash) is none { fail error.new(401, code: "key_revoked") }
  }

  fn rules(before: State, after: State, edit tx: Tx) {
    // Three rules ask this, and for a large batch it's too slow to work out for each.
    loses_no_sample = after.traffic.all_changes(before.traffic, (_, was, now) => has_all(now, was))

    samples_stay(before, after, loses_no_sample, edit tx)
    samples_are_aligned(before, after, edit tx)

    discards_are_remembered(before, after, loses_no_sample, edit tx)
    discarded_samples_stay_out(before, after, edit tx)
    discards_stay(before, after, edit tx)

    closed_months_stay_closed(before, after, edit tx)
    sample_cover_stays(before, after, edit tx)
    closed_terms_stay(before, after, edit tx)
    closed_samples_stay(before, after, edit tx)
    closed_excuses_stay(before, after, edit tx)

    emergencies_never_widen(before, after, edit tx)
    closing_needs_ended_emergencies(before, after, edit tx)
    customers_stay(before, after, edit tx)

    // These three are only checked as the server runs, since a proof can't tell who signed in.
    role = before.role_of(tx.user_id)
    only_admins_change_accounts(before, after, role, edit tx)
    only_staff_forgive(before, after, role, loses_no_sample, edit tx)
    only_collectors_add_samples(before, after, role, edit tx)

    // src/proofs/report_theorems.stet starts from these.
    if not tx.skips_proof {
      proved require after.keeps_closed_months(before)
      proved require if before.is_aligned() { after.is_aligned() }

      // Reports are made from the saved samples alone, so a discarded one counts in none.
      proved require if before.is_aligned() and before.omits_discarded() { after.omits_discarded() }
    }
  }
}

// Rule 3. A change only adds samples, unless it's a discard, which removes one and adds none. So to
// replace a sample takes two changes, and nothing can drop samples as a side effect.
fn samples_stay(before: State, after: State, loses_no_sample: Bool, edit tx: Tx) {
  holds = loses_no_sample
    or after.traffic.all_changes(before.traffic, (_, was, now) => has_all(was, now))
      and after.traffic.total_change(before.traffic, measured => measured.samples.size) == -1
  kept = tx.keeps_rule("a sample stays as it is until it's discarded", holds)
  proved require kept
}

// Rule 3. A sample has only one interval, so it can't be counted twice.
fn samples_are_aligned(before: State, after: State, edit tx: Tx) {
  holds = after.traffic.all_changes(before.traffic, ((_, interval), was, now) => {
    measured = now else return true
    measured.samples.all(sample => {
      intervals.nearest(sample.start) == interval or has_sample(was, sample)
    })
  })

  kept = tx.keeps_rule("a sample is filed under its nearest interval", holds)
  proved require kept
}

// Rule 8.
fn discards_are_remembered(before: State, after: State, loses_no_sample: Bool, edit tx: Tx) {
  holds = loses_no_sample
    or after.traffic.all_changes(before.traffic, ((customer, _), was, now) => {
      measured = was else return true
      measured.samples.all(
        sample => has_sample(now, sample) or after.discards.has((customer, sample))
      )
    })

  kept = tx.keeps_rule("every discard is remembered", holds)
  proved require kept
}

// Rule 8.
fn discarded_samples_stay_out(before: State, after: State, edit tx: Tx) {
  holds = after.traffic.all_changes(before.traffic, ((customer, _), was, now) => {
    measured = now else return true
    measured.samples.all(
      sample => has_sample(was, sample) or not before.discards.has((customer, sample))
    )
  })

  kept = tx.keeps_rule("a discarded sample isn't saved again", holds)
  proved require kept
}

// Rule 8. To take a discard back is a change of its own, so nothing can forget one as a side
// effect.
fn discards_stay(before: State, after: State, edit tx: Tx) {
  // A new table won't compile until it's listed here. See which other rules it needs, too.
  State {
    customers,
    contracts,
    traffic,
    discards,
    emergencies,
    keys,
    closed_through,
    without_sample_cover,
  } = after

  holds = discards.all_changes(before.discards, (_, _, now) => now is not none)
    or discards.all_changes(before.discards, (_, _, now) => now is none)
      and discards.total_change(before.discards, _ => 1) == -1
      and is_unchanged(customers, before.customers)
      and is_unchanged(contracts, before.contracts)
      and is_unchanged(traffic, before.traffic)
      and is_unchanged(emergencies, before.emergencies)
      and is_unchanged(keys, before.keys)
      and closed_through == before.closed_through
      and without_sample_cover == before.without_sample_cover
  kept = tx.keeps_rule("a discard stays until it's taken back", holds)
  proved require kept
}

// Rule 6. A bill isn't stored, but is worked out from terms, samples and emergencies. So this rule
// and the next four are what makes a closed month's bill final.
fn closed_months_stay_closed(before: State, after: State, edit tx: Tx) {
  holds = if before.closed_through is some(month) { after.is_closed(month) } else { true }
  kept = tx.keeps_rule("a closed month is never reopened", holds)
  proved require kept
}

// Rule 6.
fn sample_cover_stays(before: State, after: State, edit tx: Tx) {
  holds = after.last_month_without_sample_cover() == before.last_month_without_sample_cover()
  kept = tx.keeps_rule("the months in which samples give cover never change", holds)
  proved require kept
}

// Rule 6.
fn closed_terms_stay(before: State, after: State, edit tx: Tx) {
  holds =
    after.contracts.all_changes(before.contracts, ((_, from), _, _) => not before.is_closed(from))
  kept = tx.keeps_rule("a closed month's terms never change", holds)
  proved require kept
}

// Rule 6.
fn closed_samples_stay(before: State, after: State, edit tx: Tx) {
  holds =
    after.traffic.all_changes(before.traffic, ((_, interval), _, _) => before.is_open(interval))
  kept = tx.keeps_rule("a closed month's samples never change", holds)
  proved require kept
}

// Rule 6.
fn closed_excuses_stay(before: State, after: State, edit tx: Tx) {
  holds = after.emergencies.all_changes(before.emergencies, (_, was, now) => {
    before.closed_part(was) == before.closed_part(now)
  })

  kept = tx.keeps_rule("what's excused in a closed month never changes", holds)
  proved require kept
}

// Rule 13.
fn emergencies_never_widen(before: State, after: State, edit tx: Tx) {
  holds = after.emergencies.all_changes(before.emergencies, (_, was, now) => match (was, now) {
    (some(first), some(edited)) => first.scope.is_everyone() or not edited.scope.is_everyone()
    else => true
  })

  kept = tx.keeps_rule("an edit never widens an emergency to everyone", holds)
  proved require kept
}

// Rule 9. One with no end would excuse the rest of the month, for good.
fn closing_needs_ended_emergencies(before: State, after: State, edit tx: Tx) {
  holds = after.closed_through == before.closed_through
    or after.emergencies.all().values().all(emergency => {
      emergency.period.end is not none or after.closed_part(emergency) is none
    })

  kept = tx.keeps_rule("a month never closes while an emergency in it has no end", holds)
  proved require kept
}

// Rule 6. Their closed bills would go with them.
fn customers_stay(before: State, after: State, edit tx: Tx) {
  holds = after.customers.all_changes(before.customers, (_, _, now) => now is not none)
  kept = tx.keeps_rule("a customer is never removed", holds)
  proved require kept
}

// Rule 7.
fn only_admins_change_accounts(before: State, after: State, role: Role?, edit tx: Tx) {
  holds = role == Role.admin
    or is_unchanged(after.customers, before.customers)
      and is_unchanged(after.contracts, before.contracts)
      and is_unchanged(after.keys, before.keys)
      and after.closed_through == before.closed_through
      and after.without_sample_cover == before.without_sample_cover
  tx.guard_rule("only an admin changes customers, terms or keys, or closes a month", holds)
}

// Rule 7.
fn only_staff_forgive(
  before: State,
  after: State,
  role: Role?,
  loses_no_sample: Bool,
  edit tx: Tx,
) {
  holds = role is some(:admin | :engineer)
    or loses_no_sample
      and is_unchanged(after.emergencies, before.emergencies)
      and is_unchanged(after.discards, before.discards)
  tx.guard_rule("only staff change an emergency, discard a sample or take that back", holds)
}

// Rule 7.
fn only_collectors_add_samples(before: State, after: State, role: Role?, edit tx: Tx) {
  holds = after.traffic.all_changes(before.traffic, ((customer, interval), was, now) => {
    measured = now else return true
    measured.samples.all(sample => {
      has_sample(was, sample) or before.collects_for(role, customer, interval, sample.station)
    })
  })

  tx.guard_rule("only its station's collector adds a sample, under a contract", holds)
}

// Returns the role of the user that a change is made for, by the name that `access.sign_in` gave
// them.
fn State.role_of(self, user: Str) -> Role? {
  if user.starts_with("admin:") { return Role.admin }
  @keys.get(try user.strip_prefix("issued:"))?.role
}

// Returns whether this is the collector at a station that the customer has in the interval's month.
fn State.collects_for(self, role: Role?, customer: Str, interval: Interval, station: Str) -> Bool {
  role is some(:collector(at))
    and at.station == station
    and @terms_in(customer, interval.month()) is some(terms)
    and terms.stations.has(at.station)
}

inline fn is_unchanged<K: SavedKey, V: Equal + Copy + Owned, In: Place<V>, By: Indexes<K, V>>(
  table: store.Table<K, V, In, By>,
  before: store.Table<K, V, In, By>,
) -> Bool {
  table.all_changes(before, (_, _, _) => false)
}

// Returns whether every sample in `part` is in `whole` too.
fn has_all(whole: Measured?, part: Measured?) -> Bool {
  measured = part else return true
  measured.samples.all(sample => has_sample(whole, sample))
}

fn has_sample(row: Measured?, sample: Sample) -> Bool {
  row is some(measured) and measured.samples.has(sample)
}
