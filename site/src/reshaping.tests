import ./design { line }
import ./ink { at }

test "a moved stroke stops at the top of the paper, and slides along it" {
  stem = line(at(0, -1000), at(0, 1000))
  expect moved(stem, Offset { x: 70, y: -500 }) == line(at(70, -1200), at(70, 800))
  expect moved(stem, Offset { x: 0, y: 2400 }) == line(at(0, -800), at(0, 1200))
}

test "a moved stroke stops at the pen's reach, and one that's beyond it can only come back" {
  expect moved([at(0, 0), at(-19_000, 0)], Offset { x: -5000, y: 0 })
    == [at(-1000, 0), at(-20_000, 0)]
  expect moved([at(25_000, 0)], Offset { x: 10, y: 10 }) == [at(25_000, 10)]
  expect moved([at(25_000, 0)], Offset { x: -10, y: 0 }) == [at(24_990, 0)]
}
