import ./helpers { kiosk }

test "one bundle is enough if it helps, and its gain depends on what's held already" {
  agent = kiosk(0, 1000, [-50, -50, -50])
  expect smallest_helpful(agent, 100, held: 0, left: 9) == Lot { bundles: 1, gain: 2 }
  expect smallest_helpful(agent, 100, held: 1, left: 9) == Lot { bundles: 1, gain: 1 }
  expect smallest_helpful(agent, 100, held: 2, left: 9) is none
}

test "a large withdrawal takes a lot, which both the van and the balance have to cover" {
  expect smallest_helpful(kiosk(0, 300, [-250]), 100, held: 0, left: 3)
    == Lot { bundles: 3, gain: 1 }
  expect smallest_helpful(kiosk(0, 300, [-250]), 100, held: 0, left: 2) is none
  expect smallest_helpful(kiosk(0, 299.99, [-250]), 100, held: 0, left: 3) is none
}

test "a lot reaches past a bundle that would do harm alone" {
  agent = kiosk(50, 500, [-150, -10, -10, -10])
  expect smallest_helpful(agent, 100, held: 0, left: 1) is none
  expect smallest_helpful(agent, 100, held: 0, left: 2) == Lot { bundles: 2, gain: 1 }
}
