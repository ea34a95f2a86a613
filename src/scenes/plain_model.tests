// A proof can't see which rows a statement reads or changes, so this follows two credits through
// whatever the clerks might do. A plain model says what they should be shown. It knows of three
// discrepancies: a typo, an excess of tea, and a repeated document.
import server/scenarios { TestClient }
import /src/documents { Documents }
import /src/main { with_server }
import /src/samples { numbered, tea_documents, tea_invoice, tea_terms }
import /src/terms { Terms }
import /src/values { Quantity }
import ./steps {
  add_amendment, add_clerk, add_credit, document_bodies, force_presentation, move, notice,
  put_exactly, start_shipment, waive, waive_first,
}

with main

type Slot = Int where 0 <= it < 4
type Load = Int where 1 <= it <= 4    // In units of 200 kg.
type Serial = Int where 1 <= it <= 3  // The first sets start with these, so they're often taken.

type Action =
  | enter(Slot, Load, Bool)
  | renumber(Slot, Serial, Serial)
  | present(Slot)
  | force(Slot)
  | reopen(Slot)
  | cancel(Slot)
  | waive(Slot)
  | move(Slot, Bool)
  | amend(Bool, Load, Answer)

type Answer = accept | reject | none_yet
type Actions = List<Action> where it.size <= 12

data ModelSet {
  id: Int,
  credit: Int,
  kilos: Int,
  has_typo: Bool,
  serials: [Int; 2],  // In the invoice's number, and in the bill of lading's.
  recorded: List<Text>? = none,
  waived: List<(Int, Text)> = [],  // Each has the credit that it was given under.
}

fn ModelSet.has_waiver(self, fault: Str) -> Bool { @waived.has((@credit, fault)) }

fn ModelSet.path(self) -> Text { "/shipments/{@id}" }

// `sets` is in the order in which they were entered.
data Model {
  limits: List<Int> = [1_100, 1_100],
  sets: List<ModelSet> = [],
  presentations: List<List<Int>> = [[], []],  // The ids of the sets that went under each credit.
  actions: Int = 0,
}

// Sets are counted from the lowest turn to the highest.
fn Model.turn(self, at: Int) -> (Int, Int) {
  set = @sets[at]
  if set.recorded is not none { return (0, at) }
  if @presentations[set.credit].has(set.id) { (1, at) } else { (2, at) }
}

fn Model.faults(self, at: Int) -> List<Text> {
  set = @sets[at]
  if set.recorded is some(faults) { return copy faults }

  var total = 0
  for index, other in @sets {
    if other.credit == set.credit and @turn(index) <= @turn(at) { total += other.kilos }
  }

  var faults = List<Text>()
  if set.has_typo { faults.push("typo") }
  if total > @limits[set.credit] { faults.push("{total} kg of {@limits[set.credit]}") }
  for paper in 0..2 {
    for index, other in @sets {
      is_ahead = other.credit == set.credit and @turn(index) < @turn(at)
      if is_ahead and other.serials[paper] == set.serials[paper] {
        faults.push("paper {paper} has {set.serials[paper]}, as in set {other.id}")
        break
      }
    }
  }

  faults
}

fn Model.verdict(self, at: Int) -> Text {
  faults = @faults(at)
  if faults.is_empty() { return "clean" }
  if faults.all(fault => @sets[at].has_waiver(fault)) { "waived" } else { "discrepant" }
}

fn ModelSet.documents(self) -> Documents {
  var invoice = tea_invoice(Quantity(@kilos))
  invoice.credit_number = if @has_typo { "LC-9" } else { none }
  set = Documents { ..tea_documents(Quantity(@kilos)), invoice }

  // An invoice may have the number of a bill of lading, and sets differ in case and spacing.
  prefix = ["NO ", "no ", " No  "][@id % 3]
  numbered(set, "{prefix}{@serials[0]}", "{prefix}{@serials[1]}")
}

fn Model.add_set(edit self, clerk: TestClient, credit: Int) {
  @actions += 1
  id = start_shipment(clerk, "/credits/{credit + 1}", "S{@actions}").int_at("id")
  set = ModelSet { id, credit, kilos: 600, has_typo: false, serials: [id, id] }
  put_exactly(clerk, set.path(), set.documents())
  @sets.push(set)
}

fn Model.enter(edit self, clerk: TestClient, at: Int, take changed: ModelSet) {
  is_open = changed.recorded is none
  for (name, body) in document_bodies(changed.documents()) {
    expect clerk.put("{changed.path()}/{name}", body).status() == if is_open { 200 } else { 409 }
  }

  if is_open { @sets[at] = changed }
}

fn Model.act(edit self, clerk: TestClient, action: Action) {
  @actions += 1
  match action {
    :enter(at, load, has_typo) => {
      @enter(clerk, at, ModelSet { ..copy @sets[at], kilos: load * 200, has_typo })
    }
    :renumber(at, invoice, bill) => {
      @enter(clerk, at, ModelSet { ..copy @sets[at], serials: [invoice, bill] })
    }
    :present(at) | :force(at) => {
      (path, is_forced) = (@sets[at].path(), action is :force(_))
      goes = @sets[at].recorded is none and (is_forced or @verdict(at) != "discrepant")
      reply = if is_forced {
        force_presentation(clerk, path)
      } else {
        clerk.post("{path}/present", `{}`)
      }

      expect reply.status() == if goes { 200 } else { 409 }
      if goes {
        @sets[at].recorded = @faults(at)
        @presentations[@sets[at].credit].push(@sets[at].id)
      }
    }
    :reopen(at) => {
      // Whatever the order is, a return changes nothing for a set that has never gone.
      unsent = @sets.filter(set => not @presentations[set.credit].has(set.id))
      before = unsent.map(set => clerk.get(set.path()).body)
      expect clerk.post("{@sets[at].path()}/reopen", "").status()
        == if @sets[at].recorded is none { 409 } else { 200 }
      expect unsent.map(set => clerk.get(set.path()).body) == before
      @sets[at].recorded = none
    }
    :cancel(at) => {
      is_open = @sets[at].recorded is none
      expect clerk.delete(@sets[at].path()).status() == if is_open { 204 } else { 409 }
      if is_open {
        canceled = @sets.remove(at)
        @add_set(clerk, canceled.credit)
      }
    }
    :waive(at) => {
      faults = @faults(at)
      fault = faults.first() else return
      expect waive_first(clerk, @sets[at].path()).status()
        == if @sets[at].has_waiver(fault) { 409 } else { 201 }
      @sets[at].waived.push((@sets[at].credit, fault))
    }
    :move(at, is_second) => {
      (credit, is_open) = (if is_second { 1 } else { 0 }, @sets[at].recorded is none)
      expect move(clerk, @sets[at].path(), "/credits/{credit + 1}").status()
        == if is_open { 200 } else { 409 }
      if is_open { @sets[at].credit = credit }
    }
    :amend(is_second, load, answer) => {
      credit = if is_second { 1 } else { 0 }
      changes = "\{\"goods\":[\{\"code\":\"TEA\",\"quantity\":{load * 500}}]}"
      path = add_amendment(clerk, "/credits/{credit + 1}", @actions, changes)
      if answer != :none_yet {
        expect clerk.post("{path}/{answer.name}", notice).status() == 200
      }

      if answer == :accept { @limits[credit] = load * 550 }
    }
  }
}

fn Model.compare(self, clerk: TestClient) {
  for credit, limit in @limits {
    listed = clerk.get("/credits/{credit + 1}/shipments")
    shown = List.filled_by(listed.int_at("items.size"), n => {
      (
        listed.int_at("items.{n}.id"),
        listed.text_at("items.{n}.verdict"),
        listed.int_at("items.{n}.discrepancy_count"),
      )
    })

    own = List.filled_by(@sets.size, at => at).filter(at => @sets[at].credit == credit)
    expect shown == own.map(at => (@sets[at].id, @verdict(at), @faults(at).size))

    left = clerk.get("/credits/{credit + 1}/balance")
    presented = own.filter(at => @sets[at].recorded is not none).sum(at => @sets[at].kilos)
    expect left.json_at("goods.0.presented") == "{presented}.000"
    expect left.json_at("goods.0.can_ship")
      == "{max(limit - own.sum(at => @sets[at].kilos), 0)}.000"

    record = clerk.get("/credits/{credit + 1}/presentations")
    expect List.filled_by(record.int_at("items.size"), n => record.int_at("items.{n}.shipment_id"))
      == @presentations[credit]
  }
}

fn follow(actions: [Action]) {
  with_server(() => {
    ann = add_clerk("ann")
    for number in ["LC-1", "LC-2"] {
      _ = add_credit(ann, Terms { ..tea_terms(), amount: 100_000 }, number)
    }

    var model = Model {}
    for credit in [1, 0, 0, 0] { model.add_set(ann, credit) }
    for action in actions {
      model.act(ann, action)
      model.compare(ann)
    }
  })
}

test "verdicts and balances agree with a plain model, whatever the clerks do" (actions: Actions) {
  set_time_limit(5m)
  follow(actions)
}

// Generated runs seldom get this far with one set.
test "a set that comes back and goes again is judged on its latest presentation alone" {
  follow([
    :force(2),
    :waive(2),
    :amend(false, 4, :none_yet),
    :amend(false, 4, :reject),
    :reopen(2),
    :enter(2, 1, true),
    :force(2),
    :amend(true, 1, :accept),
    :waive(2),
    :reopen(2),
    :enter(2, 1, false),
    :present(2),
    :cancel(1),
    :amend(false, 1, :accept),
    :cancel(2),
  ])
}

test "reopening or canceling one set leaves those before and after it with the bank" {
  follow([:force(0), :force(1), :force(2), :force(3), :reopen(2), :cancel(2), :reopen(0)])
}

test "a set that has come back has its place under each credit that it went under, and no other" {
  follow([
    :force(3),
    :reopen(3),
    :force(2),
    :reopen(2),
    :move(3, true),
    :force(3),
    :reopen(3),
    :move(2, true),
    :move(3, false),
    :force(1),
    :reopen(1),
    :move(2, false),
  ])
}

test "a waiver of a repeated document covers just that document, and the set that it names" {
  follow([
    :enter(3, 1, false),
    :amend(false, 4, :accept),
    :renumber(2, 2, 1),
    :renumber(3, 2, 1),
    :waive(3),
    :present(3),
    :renumber(3, 2, 3),
    :present(3),
    :cancel(1),
    :reopen(2),
  ])
}

test "a set that goes back and forth is counted, waived and recorded under one credit at a time" {
  follow([
    :waive(2),
    :present(2),
    :move(2, true),
    :reopen(2),
    :move(2, true),
    :present(2),
    :renumber(1, 1, 2),
    :force(2),
    :reopen(2),
    :move(2, false),
    :move(0, false),
    :move(1, true),
    :present(2),
  ])
}
