import random

// Each is in one of ten conditions, which is more than there are shapes.
fn varied(count: Size, edit rng: random.Rng) -> List<Histogram> {
  List.filled_by(count, _ => {
    var made = Histogram.new(300), start = 30 * rng.below(10)
    for _ in 0..rng.below(40) { made.add(start + rng.below(30)) }
    made
  })
}

fn write(edit model: Model, histograms: [Histogram]) -> List<u8> {
  var writer = Writer.new()
  for histogram in histograms { model.put(edit writer, histogram) }
  writer.finish()
}

test "a model that has forgotten writes what a new one would" (seed: u32) {
  var rng = random.new(seed), model = Model.new(300)
  for _ in 0..3 {
    histograms = varied(rng.below(30), edit rng)
    var fresh = Model.new(300)
    model.forget()
    expect write(edit model, histograms) == write(edit fresh, histograms)
  }
}

test "a model that has forgotten reads as a new one would, even after it was stopped partway" (
  seed: u32,
  noise: List<u8>,
) {
  var rng = random.new(seed), model = Model.new(300), fresh = Model.new(300)
  histograms = varied(30, edit rng)
  bytes = write(edit fresh, histograms)
  var spoiled = Reader.new(bytes[..rng.below(bytes.size)] + noise)
  for _ in 0..100 {
    _ = model.get(edit spoiled) catch _ { break }
  }

  model.forget()
  var reader = Reader.new(bytes)
  for histogram in histograms { expect model.get(edit reader) == histogram }
}
