import ./samples { mistyped, on, outline, tea_documents, tea_terms, window }

fn found_on(day: Str, shipped: Str) -> List<Text> {
  asked = Terms { ..tea_terms(), windows: [window("02-10", "02-28"), window("04-01", "04-15")] }
  outline(discrepancies(asked, tea_documents(shipped: shipped), on(day)))
}

test "a window includes its first and last days, and nothing outside them" {
  outside = "shipped_outside_windows transport_document shipped_on"
  expect found_on("03-01", each("02-10", "02-28")).is_empty()
  expect found_on("03-01", each("02-09", "03-01")) == [outside]
  expect found_on("04-20", "04-15").is_empty() and found_on("04-20", "04-16") == [outside]
}

test "a window with no opening day takes any day until it closes" {
  asked = Terms { ..tea_terms(), windows: [terms.Window { closes_on: on("02-28") }] }
  expect discrepancies(asked, tea_documents(shipped: "01-20"), on("02-01")).is_empty()
  expect discrepancies(asked, tea_documents(shipped: "03-01"), on("03-01"))
      .map(each => each.expected)
    == ["by 2027-02-28"]
}

test "documents are due within the presentation period, and by the expiry" {
  expect found_on("03-03", "02-10").is_empty()
  expect found_on("03-04", "02-10") == ["late_presentation"]
  expect found_on("04-30", "04-15").is_empty()
  expect found_on("05-01", "04-15") == ["credit_expired"]
  expect found_on("05-07", "04-15") == ["late_presentation", "credit_expired"]
}

test "no document may be dated after it's presented" {
  expect found_on("02-10", "02-10").is_empty()
  expect found_on("01-31", "02-10")
    == ["postdated invoice", "postdated packing_list", "postdated transport_document"]
}

test "a date at the end of the calendar is a discrepancy like any other" {
  expect discrepancies(tea_terms(), mistyped("2027-02-25", "9999-12-31"), on("03-01")).size == 2
}
