fn fit_of(typed: Str, cells: Str) -> Fit { Search(typed).fit(cells, "Awaiting the farm") }

test "any of a figure's thousands commas may be left out, but none is added" {
  expect fit_of(each("1,234,567", "1234567", "1,234567", "$1234,567.8"), "$1,234,567.80")
    is :in_parts
  expect fit_of(each("2,027", "$2027", "12027"), "Mar 1, 2027") is :missing
  expect fit_of("12", "Ponds 1,2") is :missing
}

test "a word is whole apart from the punctuation around it" {
  expect fit_of("pond 2", each("Pond #2", "(Pond 2)", "Pond\u{a0} 2, east")) is :together
  expect fit_of(
    "pond 2",
    each("Pond 12", "Pond 2.5", "Pond 2,000", "Pond 2-B", "Pond 2+", "2 Pond"),
  ) is :in_parts
  expect fit_of("1 pond 1", each("1 Pond 1", "1 1 Pond 1")) is :together
  expect fit_of("1 pond 1", "1 Pond 10") is :in_parts
}

test "capitals and accents don't matter" {
  expect fit_of(each("camaron rio", "CAMARÓN\u{a0}RÍO"), "Camarón Río") is :together
}

test "only a status has to match from the start of a word" {
  expect fit_of(each("await", "fa", "orth"), "North") is :in_parts
  expect fit_of(each("waiting", "arm"), "North") is :missing
  expect fit_of("arm", "North Farm") is :in_parts
}

test "a row is found by all that it shows, whatever its names are" (name: Text) {
  expect fit_of("{name} awaiting the farm", name) is :together
}
