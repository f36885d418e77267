// Catches up on 1,000 servers' files, each a day long and ending one byte into a frame, and keeps
// the decoders. It panics if they take more memory than README.md promises.

import delays { Decoder, Encoder }
import unix { Process }
import ../tests/helpers/samples { bucket_count, usual_at }

const server_count = 1000
const day = 86_400
const max_peak = 40_000_000

// Returns a day's bytes, and those of the flush after it.
fn flush_day(per_flush: Size) -> (List<u8>, List<u8>) {
  var encoder = Encoder.new(bucket_count), bytes = List<u8>()
  for at in 0..day {
    encoder.add(usual_at(at))
    if (at + 1) % per_flush == 0 { bytes += encoder.flush() }
  }

  encoder.add(usual_at(day))
  (bytes, encoder.flush())
}

fn catch_up(file: [u8], push_size: Size) -> Decoder {
  var decoder = Decoder.new(bucket_count), count = 0
  for chunk in file.chunks(push_size) {
    decoder.push(chunk)
    while decoder.next() is not none { count += 1 }
  }

  if count != day { panic("a decoder gave too much or too little") }
  decoder
}

fn main() {
  for (per_flush, push_size) in [(1, 1_000_000), (1, 65_536), (day, 4096)] {
    (whole, following) = flush_day(per_flush)
    file = whole + following[..1]
    var decoders = List.filled_by(server_count, _ => catch_up(file, push_size))
    for edit decoder in decoders {
      decoder.push(following[1..])
      if decoder.next() != usual_at(day) { panic("the torn frame didn't come back exactly") }
    }

    :ok(_, _, peak) = Process.resource_usage() else panic("a process can see its own usage")
    Console.print("{whole.size} bytes in pushes of {push_size}: {peak / 1_000_000} MB at the peak")
    if peak >= max_peak { panic("that's too much memory") }
  }
}
