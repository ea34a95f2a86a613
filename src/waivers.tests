test "a waiver covers one discrepancy, with the same facts, on one shipment" {
  over = Discrepancy { kind: :over_value, expected: "at most 10", found: "11" }
  late = Discrepancy { kind: :late_presentation, expected: "sooner", found: "later" }
  waivers = [Waiver { id: 1, shipment_id: 7, facts: over }]
  expect verdict(7, [], waivers) == :clean
  expect verdict(7, [over], waivers) == :waived
  expect verdict(8, [over], waivers) == :discrepant
  expect verdict(7, [over, late], waivers) == :discrepant
  expect verdict(7, [Discrepancy { ..copy over, found: "12" }], waivers) == :discrepant
}
