// The laws about a fleet, on times that can be checked by hand.
test "the fleet that the laws are about gives the answers that they promise" {
  fleet = fleet_summary(1, [[1003, 40], [], [20, 30]])
  expect fleet.count() == 4
  expect fleet.percentile(50).time == 30
  expect fleet.check(75, 40) == :met
  expect fleet.check(75.000001, 40) == :missed
  expect fleet.check(100, 1003) == :too_close
  expect was_made_for(fleet, 1) and not was_made_for(fleet, 5)
}
