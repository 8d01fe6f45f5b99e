// Nonlinear least squares within bounds, by the Levenberg-Marquardt method. It expects parameters
// that vary on a scale of about 1, such as shares and logarithms.

const max_steps = 100
const max_damping = 1e8
const probe_size = 1e-6

// The search ends when a step takes less than this share off the cost.
const min_gain = 1e-5

pub data Parameter { start: F64, low: F64, high: F64 } where low <= start <= high

// Returns the values with the least cost that it finds. The cost is the sum of squared residuals.
pub fn minimize(parameters: [Parameter], residuals_of: fn([F64]) -> List<F64>) -> List<F64> {
  var values = parameters.map(parameter => parameter.start)
  var residuals = residuals_of(values), damping = 0.01
  for _ in 0..max_steps {
    cost = dot(residuals, residuals)
    slopes = measure_slopes(parameters, values, residuals, residuals_of)
    while damping < max_damping {
      step = damped_step(slopes, residuals, damping)
      trial = List.filled_by(values.size, at => {
        (values[at] + step[at]).clamp(parameters[at].low, parameters[at].high)
      })

      trial_residuals = residuals_of(trial)
      if dot(trial_residuals, trial_residuals) < cost {
        values = trial
        residuals = trial_residuals
        damping /= 4.0
        break
      }

      damping *= 8.0
    }

    if dot(residuals, residuals) >= cost * (1.0 - min_gain) { break }
  }

  values
}

fn dot(a: [F64], b: [F64]) -> F64 {
  var sum = 0.0
  for at, x in a { sum += x * b[at] }
  sum
}

// How each residual changes with each parameter. A parameter that's pressed against a bound gets
// slopes of zero, so that the step is planned without it.
fn measure_slopes(
  parameters: [Parameter],
  values: [F64],
  residuals: [F64],
  residuals_of: fn([F64]) -> List<F64>,
) -> List<List<F64>> {
  List.filled_by(values.size, at => {
    Parameter { low, high, .. } = parameters[at]
    probe = if values[at] + probe_size > high { -probe_size } else { probe_size }
    var probed = copy values
    probed[at] += probe
    moved = residuals_of(probed)
    slopes = List.filled_by(moved.size, i => (moved[i] - residuals[i]) / probe)
    is_pressed = if dot(slopes, residuals) > 0.0 { values[at] <= low } else { values[at] >= high }
    if is_pressed { List.filled(slopes.size, 0.0) } else { slopes }
  })
}

fn damped_step(slopes: [List<F64>], residuals: [F64], damping: F64) -> List<F64> {
  // Damping in proportion to the cost too keeps a parameter that has little effect from leaping.
  cost = dot(residuals, residuals)
  solve(List.filled_by(slopes.size, at => {
    var equation = slopes.map(other => dot(slopes[at], other))
    equation[at] += damping * (equation[at] + cost)
    equation.push(-dot(slopes[at], residuals))
    equation
  }))
}

// Gauss-Jordan elimination. Each equation is its coefficients and then its right side. The matrix
// is positive definite, so it needs no pivoting.
fn solve(take equations: List<List<F64>>) -> List<F64> {
  size = equations.size
  for at in 0..size {
    pivot = copy equations[at]
    for other in 0..size {
      if other == at { continue }
      factor = equations[other][at] / pivot[at]
      for column in at..=size { equations[other][column] -= factor * pivot[column] }
    }
  }

  List.filled_by(size, at => equations[at][size] / equations[at][at])
}
