import ../tests/helpers/sending { encode }

fn coded_size(histograms: [Histogram]) -> F64 { F64(encode(histograms).size) }

test "quiet play takes a handful of bytes" {
  expect coded_size(sample(600, _ => :quiet).histograms) / 600.0 < 4.0
}

test "ten minutes of each condition are within 5% of a perfect coder, learning included" {
  condition = each(Condition.quiet, :busy, :overload, :restart)
  Sample { histograms, ideal_size } = sample(600, _ => condition)
  expect coded_size(histograms) < 1.05 * ideal_size
}

test "conditions that take turns are within 5% too" {
  Sample { histograms, ideal_size } = sample(2000, second => Condition.all[second / 40 % 5])
  expect coded_size(histograms) < 1.05 * ideal_size
}

test "delays that creep up cost under 15% more than if the coder were told of it" {
  var source = Source.new(:busy), rng = random.new(1), ideal_size = 0.0
  histograms = List.filled_by(900, second => {
    // The median rises by 3% every half minute, and more than doubles in all.
    if second % 30 == 29 { source.rates = [0.0] + source.rates[..bucket_count - 1] }
    histogram = source.draw(edit rng)
    ideal_size += source.ideal_size(histogram)
    histogram
  })

  expect coded_size(histograms) < 1.15 * ideal_size
}
