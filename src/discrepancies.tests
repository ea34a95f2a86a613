test "a discrepancy is the same once it has been saved and read back" (found: Discrepancy) {
  expect json.decode<Written>(json.encode(found.written())).discrepancy() == found
}

// The other bases have their ids in scenes/discrepancies.tests.
test "a discrepancy in its figures has the id that it has always had" {
  excess = Discrepancy {
    kind: :over_quantity,
    goods: "PEP",
    expected: "at most 52.500 in all",
    found: "52.501 in all",
    basis: :figures_in("MT"),
  }

  expect excess.id() == "8a454db0d5f064f3"
}
