// The rules that every change to the stored data has to pass. src/state.tests breaks each on
// purpose.
part of state

// Returns whether every sample in `part` is in `whole` too.
fn has_all(whole: Measured?, part: Measured?) -> Bool {
  measured = part else return true
  measured.samples.all(sample => has_sample(whole, sample))
}

fn has_sample(row: Measured?, sample: Sample) -> Bool {
  row is some(measured) and measured.samples.has(sample)
}

// Returns the role of the user that a change is made for, by the name that `access.sign_in` gave
// them.
fn State.role_of(self, user: Str) -> Role? {
  if user.starts_with("admin:") { return Role.admin }
  @keys.get(try user.strip_prefix("issued:"))?.role
}

// Returns whether this is the collector at a station that the customer has in the interval's month.
fn State.collects_for(self, role: Role?, customer: Str, interval: Interval, station: Str) -> Bool {
  role is some(:collector(at))
    and at.station == station
    and @terms_in(customer, interval.month()) is some(terms)
    and terms.stations.has(at.station)
}

pub State is saved_state.Stored {
  // A key may be revoked while a request that used it is waiting for its turn.
  fn check_caller(self, user: saved_state.AppUser, _now: Moment) {
    hash = user.key_hash else return
    if @keys.find(it => it.hash, hash) is none { fail error.new(401, code: "key_revoked") }
  }

  fn rules(before: State, after: State, edit tx: Tx) {
    // A new table won't compile until it's listed here.
    State {
      customers,
      contracts,
      traffic,
      discards,
      emergencies,
      keys,
      closed_through,
      without_sample_cover,
    } = after

    // A change only adds samples, unless it's a discard, which removes one and adds none. So to
    // replace a sample takes two changes, and nothing can drop samples as a side effect.
    only_adds = traffic.all_changes(before.traffic, (_, was, now) => has_all(now, was))
    none_lost = only_adds
      or traffic.all_changes(before.traffic, (_, was, now) => has_all(was, now))
        and traffic.total_change(before.traffic, measured => measured.samples.size) == -1
    kept_stored = tx.keeps_rule("a sample stays as it is until it's discarded", none_lost)
    proved require kept_stored

    are_aligned = traffic.all_changes(before.traffic, ((_, interval), was, now) => {
      measured = now else return true
      measured.samples.all(sample => {
        intervals.nearest(sample.start) == interval or has_sample(was, sample)
      })
    })

    kept_aligned = tx.keeps_rule("a sample is filed under its nearest interval", are_aligned)
    proved require kept_aligned

    are_remembered = only_adds or traffic.all_changes(before.traffic, ((customer, _), was, now) => {
      measured = was else return true
      measured.samples.all(sample => has_sample(now, sample) or discards.has((customer, sample)))
    })

    kept_remembered = tx.keeps_rule("every discard is remembered", are_remembered)
    proved require kept_remembered

    none_return = traffic.all_changes(before.traffic, ((customer, _), was, now) => {
      measured = now else return true
      measured.samples.all(
        sample => has_sample(was, sample) or not before.discards.has((customer, sample))
      )
    })

    kept_out = tx.keeps_rule("a discarded sample isn't saved again", none_return)
    proved require kept_out

    // To take a discard back is a change of its own, so nothing can forget one as a side effect.
    leaves_accounts = closed_through == before.closed_through
      and without_sample_cover == before.without_sample_cover
      and customers.all_changes(before.customers, (_, _, _) => false)
      and contracts.all_changes(before.contracts, (_, _, _) => false)
      and keys.all_changes(before.keys, (_, _, _) => false)
    leaves_emergencies = emergencies.all_changes(before.emergencies, (_, _, _) => false)
    discards_stay = discards.all_changes(before.discards, (_, _, now) => now is not none)
      or discards.all_changes(before.discards, (_, _, now) => now is none)
        and discards.total_change(before.discards, _ => 1) == -1
        and traffic.all_changes(before.traffic, (_, _, _) => false)
        and leaves_accounts
        and leaves_emergencies
    kept_discards = tx.keeps_rule("a discard stays until it's taken back", discards_stay)
    proved require kept_discards

    // A bill isn't stored, but is worked out from terms, samples and emergencies. So these rules
    // are what makes a closed month's bill final.
    stays_closed = if before.closed_through is some(month) { after.is_closed(month) } else { true }
    kept_closed = tx.keeps_rule("a closed month is never reopened", stays_closed)
    proved require kept_closed

    same_cover = after.last_month_without_sample_cover() == before.last_month_without_sample_cover()
    kept_cover = tx.keeps_rule("the months in which samples give cover never change", same_cover)
    proved require kept_cover

    terms_are_open =
      contracts.all_changes(before.contracts, ((_, from), _, _) => not before.is_closed(from))
    kept_terms = tx.keeps_rule("a closed month's terms never change", terms_are_open)
    proved require kept_terms

    samples_are_open =
      traffic.all_changes(before.traffic, ((_, interval), _, _) => before.is_open(interval))
    kept_samples = tx.keeps_rule("a closed month's samples never change", samples_are_open)
    proved require kept_samples

    excuses_are_open = emergencies.all_changes(before.emergencies, (_, was, now) => {
      before.closed_part(was) == before.closed_part(now)
    })

    kept_excuses = tx.keeps_rule("what's excused in a closed month never changes", excuses_are_open)
    proved require kept_excuses

    none_widen = emergencies.all_changes(before.emergencies, (_, was, now) => match (was, now) {
      (some(first), some(edited)) => first.scope.is_everyone() or not edited.scope.is_everyone()
      else => true
    })

    kept_scopes = tx.keeps_rule("an edit never widens an emergency to everyone", none_widen)
    proved require kept_scopes

    // One with no end would excuse the rest of the month, for good.
    have_ends = closed_through == before.closed_through
      or emergencies.all().values().all(emergency => {
        emergency.period.end is not none or after.closed_part(emergency) is none
      })

    kept_ends = tx.keeps_rule("a month never closes while an emergency in it has no end", have_ends)
    proved require kept_ends

    // Their closed bills would go with them.
    customers_stay = customers.all_changes(before.customers, (_, _, now) => now is not none)
    kept_customers = tx.keeps_rule("a customer is never removed", customers_stay)
    proved require kept_customers

    // The last three are only checked as the server runs, since a proof can't tell who signed in.
    role = before.role_of(tx.user_id)
    tx.guard_rule(
      "only an admin changes customers, terms or keys, or closes a month",
      role == Role.admin or leaves_accounts,
    )

    forgives_nothing =
      only_adds and leaves_emergencies and discards.all_changes(before.discards, (_, _, _) => false)
    tx.guard_rule(
      "only staff change an emergency, discard a sample or take that back",
      role is some(:admin | :engineer) or forgives_nothing,
    )

    from_collector = traffic.all_changes(before.traffic, ((customer, interval), was, now) => {
      measured = now else return true
      measured.samples.all(sample => {
        has_sample(was, sample) or before.collects_for(role, customer, interval, sample.station)
      })
    })

    tx.guard_rule("only its station's collector adds a sample, under a contract", from_collector)

    // src/bill_proofs.stet starts from these.
    if not tx.skips_proof {
      proved require after.keeps_closed_months(before)
      proved require if before.is_aligned() { after.is_aligned() }

      // Reports are made from the saved samples alone, so a discarded one counts in none.
      proved require if before.is_aligned() and before.omits_discarded() { after.omits_discarded() }
    }
  }
}
