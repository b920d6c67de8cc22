// The yard moves in steps of a fixed length, so a throw goes the same way on every screen. A unit
// of distance is about a centimeter, and a unit of mass is about one shoe.
pub const steps_per_second = 240
pub const step_seconds = 1.0 / F64(steps_per_second)
pub const gravity = 1250.0

// The yard has a house on each side, this far from the trunk.
pub const yard_half_width = 540.0

// Counts a step or a throw. It would take a billion years of play to run out of numbers.
pub fn one_more(count: Int) -> Int { count.checked_add(1) else out_of_numbers() }

pub fn out_of_numbers() -> never { panic("a count has overflowed") }

pub data Spring { stiffness: F64, damping: F64 }

// The impulse with which a spring resists `stretch` for one step, while it's stretching at `rate`.
// `lightness` is how much speed a unit of impulse gives its ends. This looks ahead to the end of
// the step, so a spring can be as stiff as we like without blowing up.
pub fn Spring.impulse(self, stretch: F64, rate: F64, lightness: F64) -> F64 {
  drag = step_seconds * (@stiffness * step_seconds + @damping)
  -(@stiffness * step_seconds * stretch + drag * rate) / (1.0 + drag * lightness)
}
