// Measures what a frame limit costs, prints that, and panics if it's more than README.md promises,
// or if a decoder with the same limit doesn't give every histogram back.
//
// The argument is how many seconds of traffic to code. It's two hours by default, since `stet test`
// builds a script with little optimization, and a day then takes minutes.

import delays { Decoder, FrameLimit, Histogram, PeriodLength, TimedDecoder }
import ../demo/traffic { Condition, bucket_count }
import ../tests/helpers/samples { Timed, timed }
import ../tests/helpers/sending { plain_flushes, timed_flushes }

const day = 86_400

// A stream with no period is plain.
data Stream { period: PeriodLength?, per_flush: Size }

fn Stream.title(self) -> Text {
  kind = if @period is some(length) { "period of {length}" } else { "plain" }
  "{kind}, {@per_flush} in a flush"
}

// The same histograms for each kind of stream, so that giving them their seconds isn't timed.
data Sent { plain: List<Histogram>, timed: List<Timed> }

fn Stream.flushes(self, sent: Sent, limit: FrameLimit?) -> List<List<u8>> {
  period = @period else return plain_flushes(sent.plain, @per_flush, limit)
  timed_flushes(sent.timed, @per_flush, period, limit)
}

fn Stream.reads_back(self, bytes: [u8], sent: Sent, limit: FrameLimit) -> Bool {
  if @period is none {
    var decoder = Decoder.new(bucket_count, limit)
    decoder.push(bytes)
    return sent.plain.all(histogram => decoder.next() == histogram)
  }

  var decoder = TimedDecoder.new(bucket_count, limit)
  decoder.push(bytes)
  for (second, histogram) in sent.timed {
    if decoder.next() != :histogram(second, histogram) { return false }
  }

  true
}

fn Stream.time_to_encode(self, sent: Sent, limit: FrameLimit?) -> F64 {
  start = Clock.monotonic()
  flushes = @flushes(sent, limit)
  elapsed = Clock.monotonic() - start
  if flushes.is_empty() { panic("there's always a flush") }
  elapsed.float_seconds()
}

// Returns the time with a limit over the time with none. A shared machine's speed changes from
// moment to moment, so this is the median of seven pairs of runs.
fn Stream.slowdown(self, sent: Sent, limit: FrameLimit) -> F64 {
  ratios = List.filled_by(7, _ => { @time_to_encode(sent, limit) / @time_to_encode(sent, none) })

  ratios.sorted_by(ratio => ratio)[3]
}

fn check(stream: Stream, sent: Sent, limit: FrameLimit) {
  bytes = stream.flushes(sent, limit).join([])
  if not stream.reads_back(bytes, sent, limit) { panic("a histogram didn't come back exactly") }

  growth = F64(bytes.size) / F64(stream.flushes(sent, none).sum(flush => flush.size)) - 1.0
  slowdown = stream.slowdown(sent, limit)
  print_row(stream.title(), ["{limit}", (100.0 * growth).to_fixed(2), slowdown.to_fixed(2)])
  if slowdown > 2.0 { panic("that costs too much") }
}

fn print_row(title: Str, cells: [Text]) {
  Console.print(title.pad_end(36) + cells.map(cell => cell.pad_start(14)).join(""))
}

fn main() {
  seconds = Env.args().first()?.to_int() else 7200
  for condition in [Condition.quiet, Condition.overload] {
    histograms = traffic.sample(seconds, _ => condition).histograms
    sent = Sent { plain: histograms, timed: timed(histograms, first_second: 0) }
    print_row(condition.title, ["limit", "% more bytes", "time"])
    for period in [none, PeriodLength.of(60), PeriodLength.of(day)] {
      check(Stream { period, per_flush: 1 }, sent, 1000)
      for limit in [1000, 100_000, 1_000_000] {
        check(Stream { period, per_flush: day }, sent, limit)
      }
    }
  }
}
