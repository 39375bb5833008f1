// Walks downhill on a smooth function of many numbers, by the method called L-BFGS.

const remembered_steps = 5

// A step that was taken, and how the gradient changed over it.
data Step { moved: List<F64>, turned: List<F64>, curvature: F64 }

// Moves `point` until the gradient is shorter than `tolerance`, or for `max_steps` steps. `measure`
// returns the function's value at a point, and writes its gradient there.
pub fn minimize(
  edit point: List<F64>,
  tolerance: F64,
  max_steps: Int,
  measure: fn([F64], edit [F64]) -> F64,
) {
  var gradient = List.filled(point.size, 0.0)
  var height = measure(point, edit gradient)
  var steps = List<Step>()
  for _ in 0..max_steps {
    if dot(gradient, gradient) < tolerance * tolerance { return }

    // Halve the step until it goes downhill.
    var moved = suggest_step(gradient, steps)
    var next_gradient = List.filled(point.size, 0.0)
    var halvings = 0
    loop {
      next = plus(point, moved, 1.0)
      next_height = measure(next, edit next_gradient)
      if next_height < height {
        (point, height) = (next, next_height)
        break
      }

      halvings += 1
      if halvings > 20 { return }
      scale(edit moved, 0.5)
    }

    turned = plus(next_gradient, gradient, -1.0)
    curvature = dot(moved, turned)
    if curvature > 0.0 { steps.push(Step { moved, turned, curvature }) }
    if steps.size > remembered_steps { _ = steps.remove(0) }
    gradient = next_gradient
  }
}

// Bends the steepest way down by what the latest steps showed of the function's curvature.
fn suggest_step(gradient: [F64], steps: [Step]) -> List<F64> {
  var way = gradient.map(slope => -slope)
  var weights = List.filled(steps.size, 0.0)
  for index, step in reverse steps {
    weights[index] = dot(step.moved, way) / step.curvature
    add(edit way, step.turned, -weights[index])
  }

  stride = if steps is [.., last] { last.curvature / dot(last.turned, last.turned) } else { 0.2 }
  scale(edit way, stride)
  for index, step in steps {
    add(edit way, step.moved, weights[index] - dot(step.turned, way) / step.curvature)
  }

  way
}

fn dot(a: [F64], b: [F64]) -> F64 {
  var total = 0.0
  for index in 0..a.size { total += a[index] * b[index] }
  total
}

fn scale(edit vector: [F64], factor: F64) {
  for edit part in vector { part *= factor }
}

fn add(edit vector: [F64], other: [F64], factor: F64) {
  for index in 0..vector.size { vector[index] += factor * other[index] }
}

fn plus(vector: [F64], other: [F64], factor: F64) -> List<F64> {
  List.filled_by(vector.size, index => vector[index] + factor * other[index])
}
