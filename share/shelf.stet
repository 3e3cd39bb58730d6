// The two tabs of the list of harvests. `default_sort` is written as a data table's is.
pub table Shelf | default_sort: Str {
  open          | "status,week"
  closed        | "-week"
}

// How many columns the list can be sorted by at once.
pub const max_sorts = 2
