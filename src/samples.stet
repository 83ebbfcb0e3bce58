// The routes by which collectors send samples, and engineers discard wrong ones.
import error
import json { Json }
import time
import server/http { Request, Response }
import server/verbs { Verbs }
import ./access { Collector, Engineer, User }
import ./closing
import ./intervals
import ./names { CustomerId }
import ./state { database, Measured, State }
import ./traffic { BitsPerSecond, Sample }

pub fn add_routes(edit router: http.Router<User>) {
  // The largest batch, for customers with the most stations, can take more than the usual CPU time.
  router.with(
    http.Options { max_body: 1 << 20, cpu: 3s },
    group => group.write("POST /samples", receive),
  )
  router.write("DELETE /customers/:customer/samples/:station/:start", discard)
}

data Reading is Json { customer: CustomerId, start: Moment, bits_per_second: BitsPerSecond }

type Readings = List<Reading> where it.size <= 5000, "must have at most 5,000 samples"
data Batch is Json { samples: Readings }

type Refusal = not_finished | not_contracted | conflict | month_closed
type Outcome = stored | duplicate | refused(Refusal)

data Rejected { index: Int, reason: Refusal }
data Receipt is Json { stored: Int = 0, duplicates: Int = 0, rejected: List<Rejected> = [] }

// One refused sample doesn't hold up the rest, which may be other customers'.
fn receive(collector: Collector, request: Request, sent: Batch) -> Response {
  database.write(request, collector.by, (state, tx) => {
    var receipt = Receipt {}
    for index, Reading { customer, start, bits_per_second } in sent.samples {
      sample = Sample { station: collector.station, start, bits_per_second }
      match record(edit state, customer, sample, tx.now) {
        :stored => receipt.stored += 1
        :duplicate => receipt.duplicates += 1
        :refused(reason) => receipt.rejected.push(Rejected { index, reason })
      }
    }

    http.json_of(200, receipt)
  })
}

fn record(edit state: State, customer: Str, take sample: Sample, now: Moment) -> Outcome {
  if intervals.is_future(sample.start + intervals.length, now) { return :refused(:not_finished) }

  interval = intervals.nearest(sample.start)
  var samples = state.traffic.get((customer, interval))?.samples else []
  if samples.first_where(other => other.station == sample.station) is some(earlier) {
    return if earlier == sample { :duplicate } else { :refused(:conflict) }
  }

  if not state.is_open(interval) { return :refused(:month_closed) }
  terms = state.terms_in(customer, time.date(interval.start()).year_month())
    else return :refused(:not_contracted)
  if not terms.stations.has(sample.station) { return :refused(:not_contracted) }

  samples.insert(samples.partition_point(other => other.station < sample.station), sample)
  state.traffic.put((customer, interval), Measured { samples })
  :stored
}

// Removes the station's sample from the interval that `start` is aligned to. It then counts as
// missing, until the collector sends another.
fn discard(
  caller: Engineer,
  request: Request,
  customer: Str,
  station: Str,
  start: Moment,
) -> Response {
  interval = intervals.nearest(start)
  database.write(request, caller.by, (state, _) => {
    var samples = error.found(state.traffic.get((customer, interval))).samples
    at = error.found(samples.find_where(sample => sample.station == station))
    if not state.is_open(interval) { fail closing.refusal() }
    _ = samples.remove(at)
    state.traffic.put((customer, interval), Measured { samples })
    http.empty(204)
  })
}
