// Why scaled forces and the penalty always fit their lanes.
part of matching

spec fn Scales.fit(self, best_height: F64, stroke_height: F64) -> Bool {
  @best >= 0.0
    and best_height * @best < shape_height + 0.5
    and @stroke >= 0.0
    and stroke_height * @stroke < shape_height + 0.5
}

spec fn are_in_range(best_height: F64, best_peak: F64, stroke_height: F64, overall: F64) -> Bool {
  1e-5 <= best_peak <= best_height <= 4e4
    and 0.0 <= stroke_height <= 4e4
    and 1e-10 <= overall <= 1e10
}

proof fn overall_is_in_range(best_peak: F64, stroke_peak: F64, overall: F64) {
  spec by_peak = stroke_peak / best_peak

  require 1e-5 <= best_peak <= 4e4, stroke_peak == 0.0 or 1e-5 <= stroke_peak <= 4e4
  require if by_peak == 0.0 { overall == 1.0 }
  require if by_peak >= 1.0 { 1.0 <= overall <= by_peak }
  require if 0.0 < by_peak <= 1.0 { by_peak <= overall <= 1.0 }

  claim 1e-10 <= overall <= 1e10
}
