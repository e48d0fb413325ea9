// A caller's mistakes with the library. These tests are here because catching a panic takes a task,
// which the package isn't allowed to start.
import sim
import tasks
import telescope/budget { Budget, Minutes }
import telescope/conditions { Conditions }

test "conditions that are listed twice stop the caller, and don't quietly lose time" {
  sim.allow_panics(1)
  runs: List<(Conditions, Minutes)> = [(:dark_steady, 600), (:gray_poor, 60), (:dark_steady, 30)]
  expect tasks.isolated(() => Budget.of(runs)) fails tasks.StopReport { .. }
}
