// Keeps the list within its budget. The rules are in core/budget.stet.

part of partlist

// Drops what's farthest from view, if the list is over budget. Before the first view, that's taken
// to be the highest positions.
fn PartList.trim(edit self) {
  claim @has_trimmed(old @loaded)

  if @loaded_count() <= @options.budget { return }
  dropped = if @focus.is_empty() {
    @loaded.positions.after_lowest(@options.budget)
  } else {
    to_drop(@loaded.positions, @focus, @options.budget)
  }

  spec all = @loaded.positions
  @loaded.remove_all(dropped)

  // Without these steps, a user's release may not find this proof.
  prove @loaded.positions.is_without(all, dropped)
  prove @focus.spans.size > 0 or @loaded.positions.is_lowest_of(all, @options.budget)
  prove fits(@loaded.positions, @focus, @options.budget)
  prove is_trimmed(@loaded, old @loaded, @focus, @options.budget)
  proof margin_is_kept(@loaded, old @loaded, @focus, @bounds.limit(), @options.budget)
}

// Returns how far from the view the budget has room to load ahead.
fn PartList.margin(self) -> Size {
  claim is_margin(result, @focus, @bounds.limit(), @options.look_ahead, @options.budget)

  margin(@focus, @bounds.limit(), @options.look_ahead, @options.budget)
}

// The rest of this file has the terms that the claims above use. None of it runs.

pub spec fn PartList.is_within_budget(self) -> Bool {
  fits(@loaded.positions, @focus, @options.budget)
}

// Whether the list has just those items of `all` that the budget has room for. That includes all
// that are in view or within the margin. Before the first view, they're the lowest.
spec fn PartList.has_trimmed(self, all: Stretches<T>) -> Bool {
  is_trimmed(@loaded, all, @focus, @options.budget)
    and keeps_margin(@loaded, all, @focus, @bounds.limit(), @options.budget)
    and (@focus.spans.size > 0 or @loaded.positions.is_lowest_of(all.positions, @options.budget))
}
