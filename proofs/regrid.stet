// Why every kind of plan keeps a profile's sign, and why a copy is an exact conversion.

part of regrid

proof fn signs_are_kept(source: Grid, target: Grid, amounts: [Int]) {
  require amounts.size == source.layer_count()
  claim if is_nonnegative(amounts) {
    every layer in 0..target.layer_count() { exact_amount(source, target, amounts, layer) >= 0 }
  }

  claim if is_nonnegative(amounts) {
    0 <= total_down_to(source, amounts, target.top())
      and total_down_to(source, amounts, target.bottom()) <= amounts.sum()
  }

  exact_amounts_are_nonnegative(source, target, amounts)
  if is_nonnegative(amounts) {
    totals_never_fall(source, amounts, target.top(), target.bottom())
  }
}

proof fn copy_is_exact(grid: Grid, amounts: [Int]) {
  require amounts.size == grid.layer_count()
  claim every at in 0..amounts.size + 1 {
    total_down_to(grid, amounts, grid.boundaries[at]) == amounts[..at].sum()
  } by {
    total_at_boundary(grid, amounts, at)
  }
}
