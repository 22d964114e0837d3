// Saves each step that a cutter takes, along with a line in its history.
import error
import format
import json { Json }
import sql { Row }
import server/db { Page, Tx }
import server/http
import server/row_ids { Id }
import server/verbs { Verbs }
import ./access { Attendant, Jobs, Pass }
import ./lifecycle { Cutter, Step }
import ./products { Product }
import ./stock
import ./units { Diameter, Paging, Price }

pub fn add_routes(edit router: http.Router<Text>) {
  router.query("GET /workshops/:workshop/cutters/:id/history", list_events)
}

type Kind = issued | returned | sent | reground | rejected | scrapped
Kind is Json
Kind is Row

table kind_of(step: Step) -> Kind {
  :issue(_, _)  => :issued
  :take_back(_) => :returned
  :send(_, _)   => :sent
  :regrind(_)   => :reground
  :reject       => :rejected
  :scrap        => :scrapped
}

data Event is Json, Row {
  cutter_id: Int,
  kind: Kind,
  at: Moment,
  account_id: Int,
  diameter_mm: Diameter,  // after the step
  job_id: Id<Jobs>?,
  batch_id: Int?,
  parts: Int?,
  cost: Price?,
  reason: Text?,
}

// Has the cutter take `step`, and returns it as it then is. A step that's refused fails with 409.
pub fn record(
  edit tx: Tx,
  pass: Pass,
  cutter: Cutter,
  step: Step,
  parts: Int? = none,
  reason: Text? = none,
) -> Cutter {
  product = products.find(edit tx, cutter.product_id)
  record_without_reading(edit tx, pass, cutter, product, step, parts, reason)
}

// The same, given the cutter's product. It reads nothing, so any number of steps can go to the
// database together.
pub fn record_without_reading(
  edit tx: Tx,
  pass: Pass,
  cutter: Cutter,
  product: Product,
  step: Step,
  parts: Int? = none,
  reason: Text? = none,
) -> Cutter {
  next = cutter.after(step, product) catch refusal {
    fail error.conflict("cutter {cutter.id}: {refusal.reason}", code: "{refusal}")
  }

  tx.save(access.editable_cutters(pass), cutter, next)
  event = Event {
    cutter_id: cutter.id,
    kind: kind_of(step),
    at: Clock.now(),
    account_id: pass.account_id,
    diameter_mm: next.diameter_mm,
    job_id: if step is :issue(_, _) | :take_back(_) { next.job_id } else { none },
    batch_id: next.batch_id else cutter.batch_id,
    parts,
    cost: if step is :regrind(_) { product.regrind_price } else { none },
    reason,
  }

  tx.insert(access.editable_events(pass), event)
  next
}

data Numbered is Json, Row { id: Int, event: format.Flat<Event> }

fn list_events(caller: Attendant, edit tx: Tx, id: Int, paging: Paging) -> Page<Numbered> {
  cutter = stock.find(edit tx, caller.pass, id)
  tx.page<Numbered>(
    access.events(caller.pass).where("cutter_id = {cutter.id}"),
    "id",
    paging.page(),
  )
}
