// Checks the curves that come from callers.
import ./alignment { max_samples }

pub type CurveError = empty | too_long(Int) | no_force

CurveError is Shown {
  fn text(self) -> Text {
    match self {
      :empty => "the curve has no samples"
      :too_long(size) => "the curve has {size} samples, and the limit is {max_samples}"
      :no_force => "the best stroke has no force above zero"
    }
  }
}

pub fn check_size(samples: [i16]) fails CurveError {
  claim succeeds == (1 <= samples.size <= max_samples)

  if samples.is_empty() { fail :empty }
  if samples.size > max_samples { fail :too_long(samples.size) }
}
