// What an attendant records at the tool crib.
import json { Json }
import time
import server/db { Tx }
import server/http
import server/row_ids { Id }
import server/verbs { Verbs }
import ./access { Attendant, Jobs }
import ./history
import ./jobs
import ./lifecycle { Cutter }
import ./stock
import ./units { Reason }

pub fn add_routes(edit router: http.Router<Text>) {
  router.change("POST /workshops/:workshop/cutters/:id/issue", issue)
  router.change("POST /workshops/:workshop/cutters/:id/return", take_back)
  router.change("POST /workshops/:workshop/cutters/:id/scrap", scrap)
}

data Issue is Json { job_id: Id<Jobs> }

fn issue(caller: Attendant, edit tx: Tx, id: Int, body: Issue) -> Cutter {
  cutter = stock.find(edit tx, caller.pass, id)
  job = jobs.find(edit tx, caller.pass, body.job_id)
  history.record(edit tx, caller.pass, cutter, :issue(job, time.date(Clock.now())))
}

type PartsMade = Int where 0 <= it <= 1_000_000_000

data Return is Json { parts: PartsMade, is_worn: Bool }

fn take_back(caller: Attendant, edit tx: Tx, id: Int, body: Return) -> Cutter {
  cutter = stock.find(edit tx, caller.pass, id)
  history.record(edit tx, caller.pass, cutter, :take_back(body.is_worn), parts: body.parts)
}

data Scrap is Json { reason: Reason }

fn scrap(caller: Attendant, edit tx: Tx, id: Int, body: Scrap) -> Cutter {
  cutter = stock.find(edit tx, caller.pass, id)
  history.record(edit tx, caller.pass, cutter, :scrap, reason: body.reason)
}
