// Sending worn cutters away in batches, and what the grinders make of them.
import error
import json { Json }
import sql { Row }
import time { Date }
import server/db { Page, Tx }
import server/http { Created }
import server/row
import server/row_ids { Id }
import server/verbs { Verbs }
import ./access { AnyGrinder, Attendant, Grinder, Products }
import ./history
import ./lifecycle { Cutter, Step }
import ./products
import ./stock
import ./units { Diameter, Paging, Reason }

pub fn add_routes(edit router: http.Router<Text>) {
  router.change("POST /workshops/:workshop/batches", send_batch)
  router.read("GET /grinding", list_waiting)
  router.change("POST /workshops/:workshop/cutters/:id/regrind", regrind)
  router.change("POST /workshops/:workshop/cutters/:id/reject", reject)
}

pub const max_batch = 1000

type CutterIds = List<Int> where 1 <= it.size <= max_batch

data NewBatch is Json { cutter_ids: CutterIds }
data Batch is Json { id: Int, cutters: List<Cutter> }

// If any of the cutters can't go, none does.
fn send_batch(caller: Attendant, edit tx: Tx, new: NewBatch) -> Created<Batch> {
  error.check(Set.of(new.cutter_ids).size == new.cutter_ids.size, "a cutter is listed twice")
  today = time.date(Clock.now())
  id = row.required(
    tx.execute_one<Int>(
      "insert into {access.editable_batches(caller)} (sent_on) values ({today}) returning id"
    )
  )

  // All the reading is done first. With a wait for each cutter, a large batch would take so long
  // that other writes in the workshop would keep making it start again.
  listed = stock.find_all(edit tx, caller.pass, new.cutter_ids)
  catalog = products.find_all(edit tx, listed.map((_, cutter) => cutter.product_id))
  var cutters = List<Cutter>()

  // Batches that overlap take their rows in the same order, so that they can't deadlock.
  for cutter_id in new.cutter_ids.sorted() {
    cutter = error.found(listed.get(cutter_id))
    product = catalog[cutter.product_id]
    due_on = units.day_after(today, product.regrind_days)
    step = Step.send(id, due_on)
    cutters.push(history.record_without_reading(edit tx, caller.pass, cutter, product, step))
  }

  Created(Batch { id, cutters })
}

// All that a grinder is shown of a cutter.
pub data Waiting is Json, Row {
  id: Int,
  workshop_id: Int,
  batch_id: Int?,
  product_id: Id<Products>,
  diameter_mm: Diameter,
  expected_mm: Diameter?,
  due_on: Date?,
}

data Filter is http.Query { batch_id: Int? = none }

fn list_waiting(grinder: AnyGrinder, filter: Filter, paging: Paging) -> Page<Waiting> {
  var rows = access.waiting_cutters(grinder)
  if filter.batch_id is some(batch_id) { rows = rows.where("batch_id = {batch_id}") }
  db.page<Waiting>(rows, "id", paging.page())
}

data Measurement is Json { diameter_mm: Diameter }
data Outcome is Json { id: Int, state: lifecycle.State, diameter_mm: Diameter }

fn outcome(cutter: Cutter) -> Outcome {
  Outcome { id: cutter.id, state: cutter.state, diameter_mm: cutter.diameter_mm }
}

fn regrind(grinder: Grinder, edit tx: Tx, id: Int, body: Measurement) -> Outcome {
  cutter = stock.find(edit tx, grinder.pass, id)
  outcome(history.record(edit tx, grinder.pass, cutter, :regrind(body.diameter_mm)))
}

data Rejection is Json { reason: Reason }

fn reject(grinder: Grinder, edit tx: Tx, id: Int, body: Rejection) -> Outcome {
  cutter = stock.find(edit tx, grinder.pass, id)
  outcome(history.record(edit tx, grinder.pass, cutter, :reject, reason: body.reason))
}
