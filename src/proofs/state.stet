// Why `redraw` finds the stretches in their old order.
part of state

spec fn lists_owners(rows: [(Name, SavedProgram)], drawing: Drawing) -> Bool {
  rows.size == drawing.stretches.size and every place, (owner, saved) in rows {
    saved.place == place
      and owner == drawing.stretches[place].owner
      and saved.source == drawing.stretches[place].program.source
  }
}

proof fn rows_are_in_order(state: State, drawing: Drawing, rows: [(Name, SavedProgram)]) {
  require state.is_saved_as(drawing)
  require is_permutation(rows, state.programs.entries())
  require every i in 1..rows.size { rows[i - 1].1.place <= rows[i].1.place }
  claim lists_owners(rows, drawing)

  // No two rows have the same owner, so none have the same place, and every place has a row.
  prove state.programs.entries().all_distinct(row => row.0)

  counts_up(rows.map(row => row.1.place), drawing.stretches.size)
}

proof fn counts_up(places: [Int], count: Int) {
  require count >= 0
  require every i in 1..places.size { places[i - 1] < places[i] }
  require every place in places { 0 <= place < count }
  require every place in 0..count { places.has(place) }
  claim places == range_list(0, count)

  prove every place in places { range_list(0, count)[place] == place }

  same_members_sorted(places, range_list(0, count), (a, b) => a < b)
}
