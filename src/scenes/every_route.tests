// The rules that hold for every route, including any that are added later.
import error
import sql
import server/access_test { Customer }
import /src/main { with_server }
import /src/samples { tea_documents }
import ./steps {
  add_amendment, add_clerk, add_credit, add_shipment, admin, notice, run_sql, waive_first,
}

with main

// Leaves something in each state, for a test to work from.
fn set_up_clerks(name: Str) -> Customer {
  clerk = add_clerk(name)
  credit = add_credit(clerk, number: name.upper_ascii())
  _ = clerk.post("{add_amendment(clerk, credit, 1, `{"amount_change":1}`)}/accept", notice)
  _ = clerk.post("{add_amendment(clerk, credit, 2, `{"amount_change":2}`)}/reject", notice)
  _ = add_amendment(clerk, credit, 3, `{"amount_change":-12000}`)
  sets = ["S1", "S2"].map(reference => add_shipment(clerk, credit, reference, tea_documents(700)))
  _ = waive_first(clerk, sets[0])
  _ = clerk.post("{sets[0]}/present", `{}`)
  _ = waive_first(clerk, sets[1])
  Customer { people: [clerk], staff: [admin()], staff_only: ["/accounts/*"] }
}

// The clerks share every credit, so this is about strangers, forged tokens and the admins' routes.
test "each route refuses those who may not call it" {
  set_time_limit(5m)
  access_test.run(with_server, set_up_clerks, [:shared("/*")])
}

// No route sends these, so they stand for one that's added later, or for another program.
test "the database itself refuses to rewrite what has been settled" {
  with_server(() => {
    _ = set_up_clerks("ann")
    _ = add_credit(admin(), number: "LC-2")
    statements: List<Sql> = [
      "update amendment set status = 'accepted' where status = 'rejected'",
      "update amendment set changes = '\{}' where status = 'pending'",
      "update amendment set number = 9, status = 'accepted', notice = '' where status = 'pending'",
      "delete from amendment where status = 'accepted'",
      "update credit set currency = 'SGD'",
      "update shipment set documents = '\{}' where reference = 'S1'",
      "update shipment set canceled_at = now() where reference = 'S1'",
      "update shipment set credit_id = 2 where reference = 'S1'",
      "update shipment set credit_id = 2, documents = '\{\"certificates\":\{}}' where id = 2",
      "update shipment set credit_id = 2, reference = 'S3' where id = 2",
      "update shipment set credit_id = 2, canceled_at = now() where id = 2",
      "update presentation set discrepancies = '\{}', returned_at = now()",
      "update presentation set recorded_by = 1, returned_at = now()",
      "update presentation set recorded_at = now() - interval '1 day', returned_at = now()",
      "update presentation set credit_id = 2, returned_at = now()",
      "delete from presentation",
      """
        insert into presentation
          (credit_id, shipment_id, presented_on, documents, discrepancies, recorded_by, returned_at)
        select 1, shipment_id, presented_on - 1, documents, discrepancies, 1, now() from presentation
        """,
      """
        insert into presentation
          (credit_id, shipment_id, presented_on, documents, discrepancies, recorded_by, returned_at)
        select 2, shipment_id, presented_on, documents, discrepancies, 1, now() from presentation
        """,
      "update waiver set discrepancy = '\{}'",
      "update waiver set credit_id = 2",
    ]

    expect run_sql("update shipment set documents = '\{}' where id = 2") == 1

    // That code is for a broken rule, so a statement can't pass by being misspelled.
    for statement in statements {
      expect run_sql(statement) fails error.Error { code: "23R01", .. }
    }
  })
}
