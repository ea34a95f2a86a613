test "a waiver covers one discrepancy, with the same facts, on one shipment under one credit" {
  over = Discrepancy { kind: :over_value, expected: "at most 10", found: "11" }
  late = Discrepancy { kind: :late_presentation, expected: "sooner", found: "later" }
  waivers = [Waiver { id: 1, credit_id: 3, shipment_id: 7, facts: over }]
  expect verdict(3, 7, [], waivers) == :clean
  expect verdict(3, 7, [over], waivers) == :waived
  expect verdict(3, 8, [over], waivers) == :discrepant
  expect verdict(4, 7, [over], waivers) == :discrepant
  expect verdict(3, 7, [over, late], waivers) == :discrepant
  expect verdict(3, 7, [Discrepancy { ..copy over, found: "12" }], waivers) == :discrepant
}
