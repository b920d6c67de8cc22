// What the breeze's switch does to a step.
part of round

// A throw's shaking has died away once nothing has been in the air for this many steps.
const steps_to_rest = 10 * steps_per_second

fn Round.wind(self) -> F64 {
  if @has_breeze { breeze(@seconds()) } else { 0.0 }
}

fn breeze(seconds: F64) -> F64 { 100.0 * (seconds * 0.9).sin() + 30.0 * (seconds * 2.3).sin() }

// A breeze that's switched in time with the tree's swaying could rock the shoe down without a
// throw. So once a round has had still air, shaking counts only from a throw until the tree has had
// time to rest. Within that time, a switch can still loosen things.
fn Round.can_shake_loose(self) -> Bool {
  not @was_ever_still or (@throws != 0 and @calm_steps < steps_to_rest)
}
