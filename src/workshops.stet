// The customers' workshops, each of which has its own jobs and cutters.
import json { Json }
import sql { Row }
import server/db { Tx }
import server/http { Created, Staff }
import server/row
import server/row_ids { Id }
import server/verbs { Verbs }
import ./access { Workshops }
import ./units { Name }

pub fn add_routes(edit router: http.Router<Text>) { router.change("POST /workshops", add_workshop) }

data NewWorkshop is Json { name: Name }
data Workshop is Json, Row { id: Id<Workshops>, name: Text }

fn add_workshop(manager: Staff<Text>, edit tx: Tx, new: NewWorkshop) -> Created<Workshop> {
  Created(
    row.required(
      tx.execute_one<Workshop>(
        "insert into {access.all_workshops(manager)} (name) values ({new.name}) returning *"
      )
    )
  )
}
