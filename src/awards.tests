import ./helpers { kiosk }

// Awards bundles of 100 to agents who hold none, and lists each (agent, bundles, gain).
fn awarded(agents: [Agent], loaded: Size) -> List<(Int, Int, Int)> {
  var net = List.filled(agents.size, 0)
  choose_lots(agents, 100, :deliver(DeliveryTerms {}), loaded, edit net)
    .map(each => (Int(each.agent), each.lot.bundles, each.lot.gain))
}

test "each bundle goes where it now helps most" {
  quiet = kiosk(0, 900, [-50, -50])
  busy = kiosk(0, 900, [-30, -30, -30, -100])
  expect awarded([quiet, busy], 9) == [(1, 1, 3), (0, 1, 2), (1, 1, 1)]
  expect awarded([quiet, busy], 2) == [(1, 1, 3), (0, 1, 2)]
}

test "an agent who can't pay is passed over, whatever they'd gain" {
  expect awarded([kiosk(0, 99, [-1, -1, -1]), kiosk(0, 100, [-1])], 9) == [(1, 1, 1)]
}

test "a tie goes to the agent listed first" {
  twin = kiosk(0, 900, [-100])
  expect awarded([twin, twin], 1) == [(0, 1, 1)]
}

test "a bundle that would do harm, or nothing, isn't awarded" {
  expect awarded([kiosk(50, 900, [-150, -10, -10]), kiosk(500, 900, [-10])], 1).is_empty()
}

test "a lot waits until no single bundle helps, and may no longer fit by then" {
  trader = kiosk(0, 900, [-200])
  market = Agent { ..trader, days: List.filled(5, trader.days[0]) }
  stall = kiosk(0, 900, [-10])
  expect awarded([market, stall], 3) == [(1, 1, 1), (0, 2, 5)]
  expect awarded([market, stall], 2) == [(1, 1, 1)]
}
