// Why a path that passes the band's two checks is the whole table's, ties included.
part of band

spec fn fits(filled: Filled, map: Signposts, model: Warp) -> Bool {
  (map.lanes == narrow or map.lanes == wide)
    and map.size >= 1
    and model.best.size == map.size
    and model.stroke.size == map.size
    and filled.led_to(map, model)
}

// The penalties for warping between a cell and the unwarped path.
spec fn detour(model: Warp, i: Int, j: Int) -> Int {
  if i < j { (j - i) * model.penalty } else { (i - j) * model.penalty }
}

// A path that gets to a cell at this cost can still finish within the band's limit.
spec fn is_hopeful(model: Warp, lanes: Int, i: Int, j: Int, cost: Int) -> Bool {
  cost + detour(model, i, j) < 2 * lanes * model.penalty
}

// What the band's costs say that a step into a cell gives, before the cell's own gap.
spec fn Filled.way_in(self, lanes: Int, model: Warp, step: Step, i: Int, j: Int) -> Int {
  (from_i, from_j) = before(step, i, j)
  @cost(lanes, from_i, from_j) + if step is :both { 0 } else { model.penalty }
}

spec fn Signposts.has_way_in(self, step: Step, i: Int, j: Int) -> Bool {
  @has(before(step, i, j).0, before(step, i, j).1)
}

spec fn rank_of(step: Step) -> Int {
  match step {
    :both => 0
    :best => 1
    :stroke => 2
  }
}

// No way in from inside the band beats a cell's choice, or ties with it and comes first.
proof fn the_choice_is_first(
  filled: Filled,
  map: Signposts,
  model: Warp,
  i: Int,
  j: Int,
  step: Step,
) {
  spec chosen = map.step(i, j)
  spec way = filled.way_in(map.lanes, model, step, i, j)

  require fits(filled, map, model), map.has(i, j), map.has_way_in(step, i, j)

  claim filled.cost(map.lanes, i, j) <= way + model.gap(i, j)
  claim if map.has_way_in(chosen, i, j) {
    filled.way_in(map.lanes, model, chosen, i, j) + Int(rank_of(step) < rank_of(chosen)) <= way
  }

  (diagonal, lane) = (i + j, (j - i + map.lanes) / 2)
  picks = map.picks(diagonal)
  prove filled.has_diagonal(diagonal, map.lanes, picks, model)
  prove chosen == picks.step(lane)
  prove cell_in(diagonal, lane, map.lanes) == (i, j)
}

proof fn a_path_pays_for_its_detour(model: Warp, i: Int, j: Int) {
  require i >= 0, j >= 0
  decreases i + j
  claim model.cost(i, j) >= detour(model, i, j)

  if i + j > 0 {
    (from_i, from_j) = before(model.step(i, j), i, j)
    a_path_pays_for_its_detour(model, from_i, from_j)
  }
}

// The first check: a hopeful cell is in the band, and there its cost is never overstated.
proof fn is_not_overstated(filled: Filled, map: Signposts, model: Warp, i: Int, j: Int) {
  require fits(filled, map, model),
    model.has(i, j),
    is_hopeful(model, map.lanes, i, j, model.cost(i, j))
  decreases i + j
  claim map.has(i, j) and filled.cost(map.lanes, i, j) <= model.cost(i, j)

  a_path_pays_for_its_detour(model, i, j)
  if i + j > 0 {
    (from_i, from_j) = before(model.step(i, j), i, j)
    is_not_overstated(filled, map, model, from_i, from_j)
  }
}

// The second check: if the chosen path to a cell really costs what the band says, it's the model's.
proof fn is_exact(filled: Filled, map: Signposts, model: Warp, i: Int, j: Int) {
  spec real = map.cost(model, i, j)
  spec kept = filled.cost(map.lanes, i, j)

  require fits(filled, map, model), real < lost
  decreases max(0, i + j + 2)

  claim map.has(i, j) and kept <= real and model.cost(i, j) <= real
  claim if kept == real and is_hopeful(model, map.lanes, i, j, real) {
    model.cost(i, j) == real and map.agree(model, i, j)
  }

  if i + j == 0 { return }
  (chosen, right) = (map.step(i, j), model.step(i, j))
  (from_i, from_j) = before(chosen, i, j)
  is_exact(filled, map, model, from_i, from_j)
  the_choice_is_first(filled, map, model, i, j, chosen)
  prove kept <= real and model.cost(i, j) <= real
  if kept == real and is_hopeful(model, map.lanes, i, j, real) {
    (right_i, right_j) = before(right, i, j)
    is_not_overstated(filled, map, model, right_i, right_j)
    the_choice_is_first(filled, map, model, i, j, right)
  }
}

proof fn the_checks_are_enough(filled: Filled, map: Signposts, model: Warp) {
  spec last = map.size - 1
  spec cost = filled.cost(map.lanes, last, last)

  require fits(filled, map, model)
  require cost < 2 * map.lanes * model.penalty, cost == map.cost(model, last, last)

  claim cost == model.cost(last, last) and map.agree(model, last, last)

  is_exact(filled, map, model, last, last)
}
