// The routes by which collectors send samples, and engineers discard wrong ones or take that back.
import error
import json { Json }
import server/http { Request, Response }
import server/verbs { Verbs }
import ./access { Collector, Engineer, User }
import ./closing
import ./intervals { Interval, SentTime }
import ./names { CustomerId, StationId }
import ./pricing { Terms }
import ./state { database, Discard, Measured, State }
import ./traffic { BitsPerSecond, Sample }

pub fn add_routes(edit router: http.Router<User>) {
  // The largest batch, for customers with the most stations, can take more than the usual CPU time.
  router.with(
    http.Options { max_body: 1 << 20, cpu: 3s },
    group => group.write("POST /samples", receive),
  )
  router.write("DELETE /customers/:customer/samples/:station/:start", discard)
  router.write("DELETE /customers/:customer/discards/:station/:start", take_back)
}

data Reading is Json { customer: CustomerId, start: SentTime, bits_per_second: BitsPerSecond }

type Readings = List<Reading> where it.size <= 5000, "must have at most 5,000 samples"
data Batch is Json { samples: Readings }

type Refusal = not_finished | discarded | not_contracted | conflict | month_closed
type Outcome = stored | duplicate | refused(Refusal)

data Rejected { index: Int, reason: Refusal }
data Receipt is Json { stored: Int = 0, duplicates: Int = 0, rejected: List<Rejected> = [] }

fn receive(collector: Collector, request: Request, sent: Batch) -> Response {
  database.write(request, collector.by, (state, tx) => {
    http.json_of(200, record_all(edit state, collector.station, sent.samples, tx.now))
  })
}

spec fn is_saved(state: State, customer: Str, sample: Sample) -> Bool {
  state.samples_at(customer, intervals.nearest(sample.start)).has(sample)
}

spec fn Reading.sent_by(self, station: StationId) -> Sample {
  Sample { station, start: @start, bits_per_second: @bits_per_second }
}

// Each sample that wasn't there `before` is one of the readings, and hadn't been discarded.
spec fn were_sent(state: State, before: State, station: StationId, readings: [Reading]) -> Bool {
  every customer: Text {
    every interval: Interval {
      every sample in state.samples_at(customer, interval) {
        before.samples_at(customer, interval).has(sample)
          or not before.is_discarded(customer, sample) and any reading in readings {
            reading.customer == customer and reading.sent_by(station) == sample
          }
      }
    }
  }
}

spec fn is_finished(sample: Sample, now: Moment) -> Bool { sample.start + 5m <= now + 1m }

// Each rejection names one of the readings, which is saved only if it was `before`.
spec fn saves_no_rejected(
  state: State,
  before: State,
  station: StationId,
  readings: [Reading],
  rejected: [Rejected],
) -> Bool {
  every each in rejected {
    readings.get(each.index) is some(reading)
      and is_saved(state, reading.customer, reading.sent_by(station))
        == is_saved(before, reading.customer, reading.sent_by(station))
  }
}

// Rule 3. One refused sample doesn't hold up the rest, which may be other customers'.
fn record_all(edit state: State, station: StationId, readings: [Reading], now: Moment) -> Receipt {
  // Every sample that the receipt doesn't list as rejected is saved, just as it was sent.
  claim every index, reading in readings {
    is_saved(state, reading.customer, reading.sent_by(station))
      or any each in result.rejected { each.index == index }
  }

  // It saves none that it rejects.
  claim saves_no_rejected(state, old state, station, readings, result.rejected)

  // None is rejected that could still be stored.
  claim every reading in readings {
    not is_welcome(state, reading.customer, reading.sent_by(station), now)
  }

  // No sample is lost or invented: each that's new to the store is one that was sent.
  claim state.only_adds_samples_to(old state)
  claim were_sent(state, old state, station, readings)

  // So a batch never brings a customer under an emergency's cover, which could lower their bill.
  claim state.adds_under_contract_to(old state)

  claim result.stored + result.duplicates + result.rejected.size == readings.size

  var receipt = Receipt {}
  for index, Reading { customer, start, bits_per_second } in readings {
    invariant every done in 0..index {
      is_saved(state, readings[done].customer, readings[done].sent_by(station))
        or any each in receipt.rejected { each.index == done }
    }

    invariant every done in 0..index {
      not is_welcome(state, readings[done].customer, readings[done].sent_by(station), now)
    }

    invariant every reading in readings {
      is_finished(reading.sent_by(station), now)
        or is_saved(state, reading.customer, reading.sent_by(station))
          == is_saved(old state, reading.customer, reading.sent_by(station))
    }

    invariant every each in receipt.rejected { each.index < index }
    invariant saves_no_rejected(state, old state, station, readings, receipt.rejected)
    invariant state.only_adds_samples_to(old state)
    invariant state.adds_under_contract_to(old state)
    invariant were_sent(state, old state, station, readings)
    invariant receipt.stored + receipt.duplicates + receipt.rejected.size == index

    match record(edit state, customer, Sample { station, start, bits_per_second }, now) {
      :stored => receipt.stored += 1
      :duplicate => receipt.duplicates += 1
      :refused(reason) => receipt.rejected.push(Rejected { index, reason })
    }
  }

  receipt
}

// Its five minutes are over, give or take a minute, and it hasn't been discarded. It's the first
// from its station for an interval that's open, and in which the customer's contract has that
// station.
spec fn is_welcome(state: State, customer: Str, sample: Sample, now: Moment) -> Bool {
  interval = intervals.nearest(sample.start)
  is_finished(sample, now)
    and not state.is_discarded(customer, sample)
    and (every other in state.samples_at(customer, interval) { other.station != sample.station })
    and state.is_open(interval)
    and any terms: Terms {
      state.has_terms(customer, interval.month(), terms) and terms.stations.has(sample.station)
    }
}

fn record(edit state: State, customer: Str, take sample: Sample, now: Moment) -> Outcome {
  claim (result is :stored) == is_welcome(old state, customer, old sample, now)
  claim result is :refused(_) or is_saved(state, customer, old sample)
  claim if is_saved(old state, customer, old sample) and is_finished(old sample, now) {
    result is :duplicate
  }

  // A discarded sample is told so, whatever else is in its interval, and whatever its month or
  // terms.
  claim if (old state).omits_discarded() and is_finished(old sample, now) {
    (result is :refused(:discarded)) == (old state).is_discarded(customer, old sample)
  }

  claim result is :stored or identical(state, old state)

  // It saves no other sample, and loses none.
  claim every whose: Text {
    every interval: Interval {
      every other: Sample {
        state.samples_at(whose, interval).has(other)
          == ((old state).samples_at(whose, interval).has(other)
            or result is :stored
              and whose == customer
              and interval == intervals.nearest(other.start)
              and other == old sample)
      }
    }
  }

  if intervals.is_future(sample.start + intervals.length, now) { return :refused(:not_finished) }

  interval = intervals.nearest(sample.start)
  var samples = state.traffic.get((customer, interval))?.samples else []
  if samples.has(sample) { return :duplicate }
  if state.discards.has((customer, sample)) { return :refused(:discarded) }
  if samples.any(other => other.station == sample.station) { return :refused(:conflict) }

  if not state.is_open(interval) { return :refused(:month_closed) }
  terms = state.terms_in(customer, interval.month()) else return :refused(:not_contracted)
  if not terms.stations.has(sample.station) { return :refused(:not_contracted) }

  samples.insert(samples.partition_point(other => other.station < sample.station), sample)
  state.traffic.put((customer, interval), Measured { samples })
  :stored
}

// With the path's customer, station and start, this names a sample.
data Rate is http.Query { bits_per_second: BitsPerSecond }

fn discard(
  caller: Engineer,
  request: Request,
  customer: Str,
  station: StationId,
  start: Moment,
  rate: Rate,
) -> Response {
  named = Sample { station, start, bits_per_second: rate.bits_per_second }
  database.write(request, caller.by, (state, _) => {
    discard_sample(edit state, customer, named)
    http.empty(204)
  })
}

// Rule 8. The sample then counts as missing, until the collector sends another.
fn discard_sample(edit state: State, customer: Str, named: Sample) {
  claim succeeds
    == (is_saved(old state, customer, named)
      and (old state).is_open(intervals.nearest(named.start)))
  claim if fails { identical(state, old state) }
  claim if succeeds {
    not is_saved(state, customer, named) and state.is_discarded(customer, named)
  }

  // No other sample is removed, or is kept from being sent.
  claim every whose: Text {
    every other: Sample {
      if whose != customer or other != named {
        state.is_discarded(whose, other) == (old state).is_discarded(whose, other)
          and every interval: Interval {
            state.samples_at(whose, interval).has(other)
              == (old state).samples_at(whose, interval).has(other)
          }
      }
    }
  }

  interval = intervals.nearest(named.start)
  var samples = error.found(state.traffic.get((customer, interval))).samples
  at = error.found(samples.find(named))
  if not state.is_open(interval) { fail closing.month_closed() }
  state.discards.put((customer, samples.remove(at)), Discard {})
  state.traffic.put((customer, interval), Measured { samples })
}

fn take_back(
  caller: Engineer,
  request: Request,
  customer: Str,
  station: StationId,
  start: Moment,
  rate: Rate,
) -> Response {
  named = Sample { station, start, bits_per_second: rate.bits_per_second }
  database.write(request, caller.by, (state, _) => {
    forget_discard(edit state, customer, named)
    http.empty(204)
  })
}

// Rule 8. The collector can then send the sample again.
fn forget_discard(edit state: State, customer: Str, named: Sample) {
  claim succeeds
    == ((old state).is_discarded(customer, named)
      and (old state).is_open(intervals.nearest(named.start)))
  claim if fails { identical(state, old state) }
  claim if succeeds { not state.is_discarded(customer, named) }

  // It forgets no other discard, and stores no sample.
  claim state.discards.differs_only_at((old state).discards, (customer, named))
  claim identical(state, State { ..old state, discards: state.discards })

  if not state.discards.has((customer, named)) { fail error.not_found() }
  if not state.is_open(intervals.nearest(named.start)) { fail closing.month_closed() }
  state.discards.remove((customer, named))
}
