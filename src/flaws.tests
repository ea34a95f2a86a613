import ./samples { on, tea_terms, window }
import ./terms { Windows }

fn flaw_with(take windows: Windows) -> Flaw? { in_any_terms(Terms { ..tea_terms(), windows }) }

test "a credit needs goods, each with its own code" {
  tea = tea_terms().goods[0]
  expect in_any_terms(tea_terms()) is none
  expect in_any_terms(Terms { ..tea_terms(), goods: [] }) == :no_goods
  expect in_any_terms(Terms { ..tea_terms(), goods: [tea, tea] }) == :repeated_goods
}

test "windows follow one another, and close by the expiry" {
  (march, until_march) = (window("03-01", "03-31"), Window { closes_on: on("02-28") })
  expect flaw_with([until_march, march, window("04-30", "04-30")]) is none
  expect flaw_with([]) == :no_window
  expect flaw_with([window("03-02", "03-01")]) == :windows_out_of_order
  expect flaw_with([march, window("03-31", "04-10")]) == :windows_out_of_order
  expect flaw_with([march, until_march]) == :windows_out_of_order
  expect flaw_with([window("03-01", "05-01")]) == :window_after_expiry
}

test "instalments are in every window or none, and are of the credit's goods" {
  (february, march) = (samples.instalment_terms().windows[0], window("03-01", "03-31"))
  expect in_any_terms(samples.instalment_terms()) is none
  expect flaw_with([february, march]) == :missing_instalment
  expect flaw_with([Window { ..march, instalment: Map.of_pairs([("RICE", 1)]) }]) == :unknown_goods
}
