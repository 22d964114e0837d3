// Who is calling, and which rows they may reach. A statement takes each table from one of these
// functions, and the library adds the workshop's condition, so a handler can't forget it.

import keys
import sql
import server/auth
import server/http { Staff }
import server/row_ids
import server/tables

// ## Callers

// In order of rank, since the library knows a role by its number.
pub type Role = attendant | grinder | manager

const admin_id: Str = "1"

pub fn sign_in(request: http.SignInRequest, admin_token: keys.Key) -> auth.SignIn<Text> {
  proof = auth.verify_key("ADMIN_TOKEN", request.bearer(), admin_token) catch e {
    return auth.key_unavailable(e)
  }

  auth.by_proof_lookup(proof, _ => :found(copy admin_id, Int(Role.manager)))
}

// ## Workshops

pub type Workshops {}
pub Workshops is auth.TenantKind { name = "workshop" }

Workshops is tables.OfTenant {
  Tenant = Workshops
  name = "workshop"
  tenant_column = "id"
}

pub Workshops is row_ids.Table {
  Key = Int
  fn column() -> row_ids.Column { Workshops.whole().ids_in("id") }
}

pub fn all_workshops(manager: Staff<Text>) -> sql.Writable<Workshops, sql.Everyone> {
  Workshops.whole().for_staff(manager)
}
