import ./broods { Brood }

const wrens = Flock { wood: :orchard, peak_year: 1804 }

fn emergence_in_1820(size: Count) -> Emergence {
  Brood { laid: 1803, term: 17, size }.emerge(1820, 0)
}

fn appetites(flock: Flock, from: Int, years: Size) -> List<Int> {
  List.filled_by(years, index => flock.appetite(from + index, []).total())
}

test "each wood's birds rise and fall on their own rhythm" {
  expect appetites(wrens, 1803, 6) == [150, 240, 150, 60, 150, 240]
  jays = Flock { wood: :creek, peak_year: 1803 }
  expect appetites(jays, 1803, 7) == [8000, 6000, 4000, 2000, 4000, 6000, 8000]
}

test "a huge summer feeds a boom that starts the next year and is over in thirteen" {
  // That's a glut of 1,000, and from 1820 the rhythm goes 160%, 100%, 40%, 100%.
  history = [emergence_in_1820(1300)]
  booms = List.filled_by(14, index => wrens.appetite(1820 + index, history).boom)
  expect booms == [0, 200, 240, 1000, 1440, 800, 280, 600, 800, 400, 120, 200, 160, 0]
}

test "a modest summer feeds no boom, but two at once do" {
  modest = emergence_in_1820(300)
  expect wrens.appetite(1823, [modest]).boom == 0
  expect wrens.appetite(1823, [modest, modest]).boom == 300
}
