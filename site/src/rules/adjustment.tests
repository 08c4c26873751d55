import ./fixtures

// The start and the length that are saved for coverage that's asked to be 122 minutes from 601.
fn saved_by(grip: BlockGrip, on_time: Int, minutes: Int) -> (Int, Int) {
  var block = fixtures.block(1, 601, fixtures.coverage(122))
  Drag { grip, on_time, minutes }.adjustment_of(block, Scale { from: 480, until: 900 })
    .apply(edit block)
  (block.start, block.length() else panic("it's coverage"))
}

test saved_by {
  :length, 64, 10    => (601, 130)
  :length, 64, -10   => (601, 55)
  :length, 64, -1    => (601, 122)
  :length, 122, 0    => (601, 122)
  :start, 601, 1     => (601, 122)
  :start, 601, -1    => (600, 122)
  :start, 640, 1     => (601, 122)
  :start, 640, 5     => (645, 122)
  :start, 640, -20   => (601, 122)
  :start, 640, -50   => (590, 122)
  :start, 640, -5000 => (480, 122)
}
