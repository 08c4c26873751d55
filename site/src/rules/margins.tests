import ./blocks
import ./fixtures { at, block, day_of, event, optional, portraits, required }

test "a delay is blamed only for the harm that it adds" {
  // The two portraits end at 6:51 pm, the sun sets at seven, and dinner is at ten past.
  posed = block(1, at(18, 40), portraits([required(1, [1]), optional(2, [2])]))
  hopeless = block(3, at(23), portraits([required(3, [3])]))
  day = day_of([
    blocks.Block { ..posed, needs_daylight: true },
    block(2, at(19, 10), event(60)),
    hopeless,
  ])
  harms = margins(day, BlockId(1)).map(margin => margin.harm)
  expect harms.size == 25
  expect harms[..6] == [:fine, :fine, :minor, :warning, :warning, :serious]
}
