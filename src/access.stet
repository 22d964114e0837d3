// Who is calling, and which rows they may reach. A statement takes each table from one of these
// functions, and the library adds the workshop's condition, so a handler can't forget it.

import error
import json { Json }
import keys
import sql { Row }
import server/auth
import server/db { Tx }
import server/http { SignedIn, Staff }
import server/owned
import server/row_ids
import server/tables { Admits }
import server/verbs
import ./grinding { Waiting }
import ./products { Product }

// ## Signing in

// An attendant works at one workshop. Grinders and managers work for the tool maker. These are in
// order of rank, since the library knows a role by its number. A `Staff` caller is a manager.
pub type Role = attendant | grinder | manager
pub Role is Json
pub Role is Row

// A migration adds this account, which is a manager's.
pub const admin_id = 1

data TokenOwner is Row { id: Int, role: Role }

// The admin's token is a setting. Every other is stored, as its hash.
pub fn sign_in(request: http.SignInRequest, admin_token: keys.Key) -> auth.SignIn<Text> {
  proof = auth.verify_key("ADMIN_TOKEN", request.bearer(), admin_token) catch e {
    return auth.key_unavailable(e)
  }

  if proof is not none {
    return auth.by_proof_lookup(proof, _ => :found("{admin_id}", Int(Role.manager)))
  }

  auth.by_hash(request.bearer(), hash => {
    owner = Accounts.whole().find_by_token<TokenOwner>("token_hash", hash) else return :unknown
    :found("{owner.id}", Int(owner.role))
  })
}

// ## Callers within a workshop

// Shows that a caller was let into the workshop that the path names.
pub check Pass { workshop: owned.TenantOf<Workshops>, pub account_id: Int }

data InWorkshop { workshop: Int }

// The tool maker's people are let into any workshop, and an attendant only into their own. To an
// attendant, the others don't exist.
fn let_in(caller: SignedIn<Text>, workshop_id: Int, edit tx: Tx) -> Pass {
  // An attendant only gets a pass once their own account has been found in that very workshop.
  claim if succeeds and caller.role == Int(Role.attendant) { Admits.admit_in<Accounts> returned _ }
  claim before Admits.admit_in(_, member, id, _) {
    id == "{workshop_id}"
      and any SignedIn<Text>.owner(asked) returned owner {
        identical(asked, caller) and identical(owner, member)
      }
  }

  claim before owned.any_tenant(id) { caller.role != Int(Role.attendant) and id == "{workshop_id}" }

  account_id = caller.id.to_int() else panic("sign_in gives each caller their account's number")
  if caller.role == Int(Role.attendant) {
    (workshop, _) = Accounts.admit_in(edit tx, caller.owner(), "{workshop_id}")
    return Pass { workshop, account_id }
  }

  workshop = owned.any_tenant<Workshops>("{workshop_id}")
  _ = error.found(tx.one<Int>("select id from {Workshops.readable(workshop)}"))
  Pass { workshop, account_id }
}

// One of the workshop's attendants, or a manager.
pub check Attendant { pub pass: Pass }

pub Attendant is verbs.Caller<Text> {
  checks = ["in_workshop", "not_grinder"]
  fn admit(take by: SignedIn<Text>, given: InWorkshop, edit tx: Tx) -> Attendant {
    claim if by.role == Int(Role.grinder) { fails }
    claim before let_in(caller, id, _) { identical(caller, by) and id == given.workshop }

    if by.role == Int(Role.grinder) { fail error.forbidden() }
    Attendant { pass: let_in(by, given.workshop, edit tx) }
  }
}

// A grinder or a manager.
pub check Grinder { pub pass: Pass }

pub Grinder is verbs.Caller<Text> {
  checks = ["in_workshop"]
  role = Int(Role.grinder)
  fn admit(take by: SignedIn<Text>, given: InWorkshop, edit tx: Tx) -> Grinder {
    Grinder { pass: let_in(by, given.workshop, edit tx) }
  }
}

pub check Manager { pub pass: Pass }

pub Manager is verbs.Caller<Text> {
  checks = ["in_workshop"]
  role = Int(Role.manager)
  fn admit(take by: SignedIn<Text>, given: InWorkshop, edit tx: Tx) -> Manager {
    Manager { pass: let_in(by, given.workshop, edit tx) }
  }
}

// ## Workshops and accounts

pub type Workshops {}
pub Workshops is auth.TenantKind { name = "workshop" }

Workshops is tables.OfTenant {
  Tenant = Workshops
  name = "workshop"
  tenant_column = "id"
}

pub Workshops is row_ids.Table {
  Key = Int
  fn column() -> row_ids.Column { Workshops.whole().ids_in("id") }
}

pub fn all_workshops(manager: Staff<Text>) -> sql.Writable<Workshops, sql.Everyone> {
  Workshops.whole().for_staff(manager)
}

pub fn workshop(pass: Pass) -> sql.Rows<Workshops> { Workshops.readable(pass.workshop) }

pub type Accounts {}

Accounts is tables.OfTenant {
  Tenant = Workshops
  name = "account"
  tenant_column = "workshop_id"
}

Accounts is tables.Admits { member_column = "id" }

pub fn all_accounts(manager: Staff<Text>) -> sql.Writable<Accounts, sql.Everyone> {
  Accounts.whole().for_staff(manager)
}

// ## The catalog

pub type Products {}

Products is tables.Unowned {
  name = "product"
  Public = Product
  fixed = ["family", "diameter_mm", "min_diameter_mm"]
}

pub Products is row_ids.Table {
  Key = Int
  fn column() -> row_ids.Column { Products.whole().ids_in("id") }
}

pub fn products() -> sql.Rows<Product> { Products.readable() }

pub fn editable_products(manager: Staff<Text>) -> sql.Writable<Products, sql.Everyone> {
  Products.whole().for_staff(manager)
}

// ## Jobs

pub type Jobs {}

Jobs is tables.OfTenant {
  Tenant = Workshops
  name = "job"
  tenant_column = "workshop_id"
  fixed = ["family"]
}

pub Jobs is row_ids.Table {
  Key = Int
  fn column() -> row_ids.Column { Jobs.whole().ids_in("id") }
}

pub fn jobs(pass: Pass) -> sql.Rows<Jobs> { Jobs.readable(pass.workshop) }

pub fn editable_jobs(manager: Manager) -> sql.Writable<Jobs> {
  Jobs.writable(manager.pass.workshop)
}

pub type Stints {}

Stints is tables.OfTenant {
  Tenant = Workshops
  name = "stint"
  tenant_column = "workshop_id"
}

pub fn stints(pass: Pass) -> sql.Rows<Stints> { Stints.readable(pass.workshop) }

pub fn editable_stints(manager: Manager) -> sql.Writable<Stints> {
  Stints.writable(manager.pass.workshop)
}

// ## Orders

pub type Orders {}

Orders is tables.OfTenant {
  Tenant = Workshops
  name = "purchase_order"
  tenant_column = "workshop_id"
  fixed = ["product_id", "quantity", "price"]
}

pub fn orders(pass: Pass) -> sql.Rows<Orders> { Orders.readable(pass.workshop) }
pub fn open_orders(pass: Pass) -> sql.Rows<Orders> { orders(pass).where("outstanding > 0") }

pub fn editable_orders(manager: Manager) -> sql.Writable<Orders> {
  Orders.writable(manager.pass.workshop)
}

// ## Cutters

pub type Deliveries {}

Deliveries is tables.OfTenant {
  Tenant = Workshops
  name = "delivery"
  tenant_column = "workshop_id"
}

pub fn deliveries(pass: Pass) -> sql.Rows<Deliveries> { Deliveries.readable(pass.workshop) }

pub fn editable_deliveries(manager: Manager) -> sql.Writable<Deliveries> {
  Deliveries.writable(manager.pass.workshop)
}

pub type Cutters {}

Cutters is tables.OfTenant {
  Tenant = Workshops
  name = "cutter"
  tenant_column = "workshop_id"
  fixed = ["delivery_id"]
}

pub fn cutters(pass: Pass) -> sql.Rows<Cutters> { Cutters.readable(pass.workshop) }
pub fn editable_cutters(pass: Pass) -> sql.Writable<Cutters> { Cutters.writable(pass.workshop) }

pub type Events {}

Events is tables.OfTenant {
  Tenant = Workshops
  name = "event"
  tenant_column = "workshop_id"
}

pub fn events(pass: Pass) -> sql.Rows<Events> { Events.readable(pass.workshop) }
pub fn editable_events(pass: Pass) -> sql.Writable<Events> { Events.writable(pass.workshop) }

// ## Grinding

pub type Batches {}

Batches is tables.OfTenant {
  Tenant = Workshops
  name = "batch"
  tenant_column = "workshop_id"
}

pub fn editable_batches(caller: Attendant) -> sql.Writable<Batches> {
  Batches.writable(caller.pass.workshop)
}

const grinder_rank = 1
expect grinder_rank == Int(Role.grinder)

// A grinder or a manager, on a route that names no workshop.
pub type AnyGrinder = verbs.HasRole<Text, grinder_rank>

// Every workshop's cutters that are away for regrinding.
pub fn waiting_cutters(_: AnyGrinder) -> sql.Rows<Waiting> {
  Cutters.whole().any_owner_read<Waiting>("state = 'away'")
}
