// Times twenty minutes of a fleet of 1,000 game servers, each with its own encoder and decoder. The
// servers take turns, second by second. Half of them flush every second, and the rest each minute.
//
// The argument is how many times to run it. Making up the traffic isn't timed.

import crc
import delays { Decoder, Encoder, Histogram }
import random
import ../demo/traffic { Condition, bucket_count }

const server_count = 1000
const seconds = 1200

fn main() {
  runs = Env.args().first()?.to_int() else 3
  for _ in 0..runs { run() }
}

fn run() {
  var rng = random.new(1), elapsed = 0s, occupied = 0, size = 0, checksum: u32 = 0
  var servers = List.filled_by(server_count, _ => Server.new(edit rng))
  var links = List.filled_by(server_count, _ => {
    Link { encoder: Encoder.new(bucket_count), decoder: Decoder.new(bucket_count) }
  })

  var counts = List.filled(bucket_count, 0), wire = List<u8>()
  normals = normal_quantiles(edit rng)
  for second in 1..=seconds {
    for edit server in servers { server.play(normals, edit rng) }
    start = Clock.monotonic()
    for at, server in servers {
      for (bucket, count) in server.counts { counts[bucket] = count }
      links[at].send(counts)
      for (bucket, _) in server.counts { counts[bucket] = 0 }
      if at % 2 == 0 or (second + at / 2) % 60 == 0 or second == seconds {
        links[at].deliver(edit wire)
      }
    }

    elapsed += Clock.monotonic() - start
    occupied += servers.sum(server => server.counts.size)
    size += wire.size
    checksum = crc.crc32(checksum, wire)
    wire.clear()
  }

  for at, link in links {
    if link.digest != servers[at].digest { panic("the coder is lossless") }
  }

  count = F64(server_count * seconds)
  Console.print(
    "{(1e9 * elapsed.float_seconds() / count).to_fixed(0)} ns a histogram, in "
      + "{(F64(occupied) / count).to_fixed(1)} buckets and {(F64(size) / count).to_fixed(2)} bytes. "
      + "The streams' CRC is {checksum.hex(8)}."
  )
}

// Both ends of one server's stream, and a digest of all that has been read from it.
type Link { encoder: Encoder, decoder: Decoder, digest: Int = 0 }

fn Link.send(edit self, counts: [Int]) { @encoder.add(Histogram.of_counts(counts)) }

fn Link.deliver(edit self, edit wire: List<u8>) {
  bytes = @encoder.flush()
  wire.extend(bytes)
  @decoder.push(bytes)
  while @decoder.next() is some(found) {
    var sum = 0
    for entry in found.entries { sum += entry.bucket * entry.count }
    @digest = digest_with(@digest, sum + found.total)
  }
}

fn digest_with(digest: Int, number: Int) -> Int { digest *% 1_000_003 +% number }

type Server {
  condition: Condition = :idle,
  seconds_left: Int = 0,
  requests: F64 = 0.0,
  // How many buckets slower than usual this server is, and how far its delays have wandered.
  offset: F64,
  drift: F64 = 0.0,
  // This second's occupied buckets, and a digest of all the seconds so far.
  counts: List<(u16, u16)> = [],
  digest: Int = 0,
}

fn Server.new(edit rng: random.Rng) -> Server { Server { offset: 8.0 * rng.normal() } }

fn Server.change_condition(edit self, edit rng: random.Rng) {
  @condition = match rng.below(40) {
    0..=3 => :idle
    4..=23 => :quiet
    24..=37 => :busy
    38 => :overload
    else => :restart
  }

  @seconds_left = 120 + rng.below(180)
  @requests = if @condition is :busy { 100.0 + 1400.0 * rng.float() } else { @condition.requests }
  @drift = 0.0
}

// Makes up the next second's counts. As in demo/traffic.stet, one request in 50 is a straggler.
fn Server.play(edit self, normals: [F64], edit rng: random.Rng) {
  if @seconds_left == 0 { @change_condition(edit rng) }
  @seconds_left -= 1
  if @condition is :busy { @drift = 0.99 * @drift + 0.2 * rng.normal() }

  width = F64(1.03).ln()
  median = (@condition.median_ms / 0.1).ln() / width + @offset + @drift
  usual = (median, @condition.spread / width)
  late = (median + F64(2).ln() / width, 0.6 / width)

  var counts = [u16(0); bucket_count], sum = 0
  for _ in 0..arrivals(@requests, edit rng) {
    draw = rng.below(50 * quantile_count)
    (center, spread) = if draw < quantile_count { late } else { usual }
    bucket = (center + spread * normals[draw % quantile_count]).to_int_clamped(0, bucket_count - 1)
    counts[bucket] += 1
    sum += bucket + 1
  }

  @digest = digest_with(@digest, sum)
  @counts.clear()
  for bucket, count in counts {
    if count > 0 { @counts.push((u16(bucket), count)) }
  }
}

// Returns how many requests arrive in a second, if each arrives independently.
fn arrivals(rate: F64, edit rng: random.Rng) -> Int {
  if rate < 100.0 { return traffic.poisson(rate, edit rng) }
  (rate + rate.sqrt() * rng.normal()).to_int_clamped(0)
}

const quantile_count = 4096

// Picking one of these is much quicker than drawing a normal number for every request.
fn normal_quantiles(edit rng: random.Rng) -> List<F64> {
  draws = List.filled_by(15 * quantile_count, _ => rng.normal()).sorted_by(draw => draw)
  List.filled_by(quantile_count, at => draws[15 * at + 7])
}
