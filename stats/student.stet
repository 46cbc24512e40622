// Student's t distribution, which says how wide an interval around a mean has to be.
import math { pi }

// More degrees of freedom are treated as this many, since each one costs time. That only ever
// widens an interval, and at 95% by less than 0.13%.
const most_degrees = 1000

// Returns the t for which a share `confidence` of the distribution lies between -t and t.
pub fn critical_value(confidence: F64, degrees_of_freedom: Int) -> F64 {
  require degrees_of_freedom >= 1

  degrees = min(degrees_of_freedom, most_degrees)
  var low = 0.0, high: F64 = pi / 2.0
  for _ in 0..60 {
    middle = (low + high) / 2.0
    if share_within(middle, degrees) < confidence { low = middle } else { high = middle }
  }

  F64(degrees).sqrt() * high.tan()
}

// The share of the distribution between -t and t, where t is sqrt(degrees) * tan(angle). These are
// the finite series 26.7.3 and 26.7.4 of Abramowitz and Stegun.
fn share_within(angle: F64, degrees: Int) -> F64 {
  require 1 <= degrees <= most_degrees

  cosine = angle.cos()
  is_odd = degrees % 2 == 1
  var term = if is_odd { cosine } else { 1.0 }, sum = 0.0
  for power in degrees % 2..degrees - 1 by 2 {
    sum += term
    term *= cosine * cosine * F64(power + 1) / F64(power + 2)
  }

  if is_odd { (angle + angle.sin() * sum) * 2.0 / pi } else { angle.sin() * sum }
}
