// `State.rules` proves that one change keeps what's in src/state/invariants.stet. These carry that
// over to a store's whole life.
part of state

// Rule 3. A new store has no misfiled sample.
pub proof fn new_state_is_aligned() { claim State {}.is_aligned() }

// Rule 6. Each change keeps the closed months, so any number of changes do.
pub proof fn closed_months_stay_kept(first: State, second: State, third: State) {
  require second.keeps_closed_months(first), third.keeps_closed_months(second)

  claim third.keeps_closed_months(first)
}

// Rule 8. This covers a new store, and one from a release that remembered no discards.
pub proof fn starts_with_none_discarded(state: State) {
  claim State { ..state, discards: store.Table() }.omits_discarded()
}
