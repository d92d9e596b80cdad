// Keeps the list within its budget. The rules are in core/budget.stet and core/margin.stet.

part of partlist

// Drops what the budget has no room for, which is never within the margin.
fn PartList.trim(edit self) {
  claim @has_trimmed(old @loaded)

  trim(edit @loaded, @focus, @options.budget)
  proof margin_is_kept(@loaded, old @loaded, @focus, @bounds.limit(), @options.budget)
}

// Returns how far from the view the budget has room to load ahead.
fn PartList.margin(self) -> Size {
  claim is_margin(result, @focus, @bounds.limit(), @options.look_ahead, @options.budget)

  margin(@focus, @bounds.limit(), @options.look_ahead, @options.budget)
}

// The rest of this file has the terms that the claims above use. None of it runs.

pub spec fn PartList.is_within_budget(self) -> Bool {
  fits(@loaded.positions, @focus, @options.budget)
}

// Whether the list has just those items of `all` that the budget has room for. That includes all
// that are in view or within the margin.
spec fn PartList.has_trimmed(self, all: Stretches<T>) -> Bool {
  is_trimmed(@loaded, all, @focus, @options.budget)
    and keeps_margin(@loaded, all, @focus, @bounds.limit(), @options.budget)
}
