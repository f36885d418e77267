fn write(period: Period, all: [Int]) -> List<u8> {
  var seconds = Seconds.new(period), writer = Writer.new()
  for second in all { seconds.put(edit writer, second) }
  writer.finish()
}

fn read(period: Period, bytes: [u8], count: Size) -> List<Int> {
  var seconds = Seconds.new(period), reader = Reader.new(bytes)
  List.filled_by(count, _ => seconds.get(edit reader))
}

test "any of a period's seconds read back" (within: Second, places: List<u32>) {
  period = Period.around(each(within, Int.max_value()), each(1, 2, 60, 64, 65, 86_400))
  var all = places.filter_map(place => period.start.checked_add(Int(place) % period.length))
  all.sort()
  all.dedup()
  expect read(period, write(period, all), all.size) == all
}

test "a second that goes back, or is past the period or the largest Int, is refused" {
  minute = Period { start: 0, length: 60 }
  expect read(minute, write(minute, [9, 8]), 2) fails Invalid {}
  expect read(minute, write(Period { start: 0, length: 64 }, [60]), 1) fails Invalid {}
  expect read(Period.around(Int.max_value(), 60), write(minute, [8]), 1) fails Invalid {}
}
