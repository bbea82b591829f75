// The scripts in test/ run real trials.
import ./deaths { alive, dead }

test "a family changes when a helper starts, begins to end or ends" {
  (app, helper) = (alive(11, 10), alive(12, 11))
  ending = Task { ..helper, is_ending: true }
  expect not has_changed([app, helper], [app, helper])
  expect not has_changed([app, dead(12, 11, 0)], [app])
  expect has_changed([app], [app, helper])
  expect has_changed([app, ending], [app, ending])
  expect has_changed([app, helper], [app, dead(12, 11, 0)])
}
