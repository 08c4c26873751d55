import ./fixtures

// The start and the length that are saved for coverage that's asked to be 122 minutes from 601.
fn saved_by(is_edge: Bool, drawn: Int, minutes: Int) -> (Int, Int) {
  var block = fixtures.block(1, 601, fixtures.coverage(122))
  Drag { is_edge, drawn, minutes }.change_to(block, Scale { from: 480, until: 900 })
    .apply(edit block)
  (block.start, block.length() else panic("it's coverage"))
}

test saved_by {
  true, 64, 10      => (601, 130)
  true, 64, -10     => (601, 55)
  true, 64, -1      => (601, 122)
  true, 122, 0      => (601, 122)
  false, 601, 1     => (601, 122)
  false, 601, -1    => (600, 122)
  false, 640, 1     => (601, 122)
  false, 640, 5     => (645, 122)
  false, 640, -20   => (601, 122)
  false, 640, -50   => (590, 122)
  false, 640, -5000 => (480, 122)
}
