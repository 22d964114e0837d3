// The customers' workshops, each of which has its own jobs and cutters.
import json { Json }
import sql { Row }
import server/db { Page, Tx }
import server/http { Created, Staff }
import server/row
import server/row_ids { Id }
import server/verbs { Verbs }
import ./access { Attendant, Workshops }
import ./units { Name, Paging }

pub fn add_routes(edit router: http.Router<Text>) {
  router.read("GET /workshops", list_workshops)
  router.change("POST /workshops", add_workshop)
  router.query("GET /workshops/:workshop", show_workshop)
}

data NewWorkshop is Json { name: Name }
data Workshop is Json, Row { id: Id<Workshops>, name: Text }

fn add_workshop(manager: Staff<Text>, edit tx: Tx, new: NewWorkshop) -> Created<Workshop> {
  Created(
    row.required(
      tx.execute_one<Workshop>(
        "insert into {access.all_workshops(manager)} (name) values ({new.name}) returning *"
      )
    )
  )
}

fn list_workshops(manager: Staff<Text>, paging: Paging) -> Page<Workshop> {
  db.page<Workshop>(access.all_workshops(manager), "id", paging.page())
}

fn show_workshop(caller: Attendant, edit tx: Tx) -> Workshop {
  row.required(tx.one<Workshop>("select * from {access.workshop(caller.pass)}"))
}
