// Follows a game server from quiet play through an overload and a restart, twice over. Every ten
// seconds it sends what it has, and the other end checks that each histogram came back exactly.

import delays { Decoder, Encoder, Histogram }
import random
import ./traffic { Condition, Source, bucket_count }

const story: List<Condition> = [:quiet, :busy, :overload, :restart]

fn main() {
  var encoder = Encoder.new(bucket_count), decoder = Decoder.new(bucket_count), rng = random.new(1)
  Console.print("condition   requests  1 ms      10 ms    100 ms   1 s       bytes a histogram")
  for condition in story + story {
    source = Source.new(condition)
    for _ in 0..3 {
      sent = List.filled_by(10, _ => source.draw(edit rng))
      for histogram in sent { encoder.add(histogram) }
      bytes = encoder.flush()

      decoder.push(bytes)
      for histogram in sent {
        if decoder.next() != histogram { panic("the coder is lossless") }
      }

      requests = "{sent[9].total}".pad_start(8)
      size = (F64(bytes.size) / 10.0).to_fixed(1).pad_start(5)
      Console.print("{condition.title.pad_end(11)} {requests}  {sketch(sent[9])}  {size}")
    }
  }

  decoder.finish()
}

// Draws the delays from 1 ms up, with eight buckets to a column.
fn sketch(histogram: Histogram) -> Text {
  columns = histogram.counts()[80..].chunks(8).map(counts => counts.sum())
  tallest = max(columns.max() else 1, 1)
  bars = " ▁▂▃▄▅▆▇█".char_list()
  columns.map(count => "{bars[(8 * count).ceil_div(tallest)]}").join("")
}
