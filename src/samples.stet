// The route that collectors send their samples to.
import json { Json }
import time
import server/http { Request, Response }
import server/verbs { Verbs }
import ./access { Collector, User }
import ./intervals
import ./names { CustomerId }
import ./state { database, Measured, State }
import ./traffic { BitsPerSecond, Sample }

pub fn add_routes(edit router: http.Router<User>) {
  router.with(http.Options { max_body: 1 << 20 }, group => group.write("POST /samples", receive))
}

data Reading is Json { customer: CustomerId, start: Moment, bits_per_second: BitsPerSecond }

type Readings = List<Reading> where it.size <= 5000, "must have at most 5,000 samples"
data Batch is Json { samples: Readings }

type Refusal = not_finished | not_contracted | conflict | month_closed
type Outcome = stored | duplicate | refused(Refusal)

data Rejected { index: Int, reason: Refusal }
data Receipt is Json { stored: Int = 0, duplicates: Int = 0, rejected: List<Rejected> = [] }

// One refused sample doesn't hold up the rest, which may be other customers'.
fn receive(collector: Collector, request: Request, sent: Batch) -> Response {
  database.write(request, collector.by, (state, tx) => {
    var receipt = Receipt {}
    for index, Reading { customer, start, bits_per_second } in sent.samples {
      sample = Sample { station: collector.station, start, bits_per_second }
      match record(edit state, customer, sample, tx.now) {
        :stored => receipt.stored += 1
        :duplicate => receipt.duplicates += 1
        :refused(reason) => receipt.rejected.push(Rejected { index, reason })
      }
    }

    http.json_of(200, receipt)
  })
}

fn record(edit state: State, customer: Str, take sample: Sample, now: Moment) -> Outcome {
  if intervals.is_future(sample.start + intervals.length, now) { return :refused(:not_finished) }

  interval = intervals.nearest(sample.start)
  samples = state.traffic.get((customer, interval))?.samples else []
  if samples.first_where(other => other.station == sample.station) is some(earlier) {
    return if earlier == sample { :duplicate } else { :refused(:conflict) }
  }

  if not state.is_open(interval) { return :refused(:month_closed) }
  terms = state.terms_in(customer, time.date(interval.start()).year_month())
    else return :refused(:not_contracted)
  if not terms.stations.has(sample.station) { return :refused(:not_contracted) }

  state.traffic.put((customer, interval), Measured { samples: samples + [sample] })
  :stored
}
