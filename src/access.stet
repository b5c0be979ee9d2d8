// Who is calling, and which tables they may reach. A statement takes each table from one of these
// functions, which asks for a caller in the right role unless every role may do it.

import json { Json }
import keys
import sql { Row }
import server/auth
import server/http { SignedIn, Staff }
import server/tables
import server/verbs

// ## Callers

// In order of rank, since the library knows a role by its number.
pub type Role = cook | manager | owner
pub Role is Json
pub Role is Row

// Each of these admits its role and those above it.
pub type Cook = SignedIn<Text>
pub type Manager = Staff<Text>
pub type Owner = verbs.HasRole<Text, 2>

expect Int(Role.owner) == 2

// The first migration adds this account, which is an owner.
pub const admin_id = 1

data TokenOwner is Row { id: Int, role: Role }

// The admin's token is a setting. Every other is stored, as its hash.
pub fn sign_in(request: http.SignInRequest, admin_token: keys.Key) -> auth.SignIn<Text> {
  proof = auth.verify_key("ADMIN_TOKEN", request.bearer(), admin_token) catch e {
    return auth.key_unavailable(e)
  }

  if proof is not none {
    return auth.by_proof_lookup(proof, _ => :found("{admin_id}", Int(Role.owner)))
  }

  auth.by_hash(request.bearer(), hash => {
    owner = Accounts.whole().find_by_token<TokenOwner>("token_hash", hash) else return :unknown
    :found("{owner.id}", Int(owner.role))
  })
}

pub fn account_id(cook: Cook) -> Int {
  cook.id.to_int() else panic("sign_in gives an account's id")
}

// ## Tables
// A database holds one restaurant, so no row has an owner.

pub type Accounts {}
Accounts is tables.Shared { name = "account" }

pub fn accounts(_: Owner) -> sql.Writable<Accounts, sql.Everyone> { Accounts.rows() }

pub type Items {}

Items is tables.Shared {
  name = "item"
  fixed = ["name", "unit"]
}

pub fn items() -> sql.Rows<Items> { Items.rows().read_only() }
pub fn editable_items(_: Manager) -> sql.Writable<Items, sql.Everyone> { Items.rows() }

pub type PrepLines {}
PrepLines is tables.Shared { name = "prep_line" }

pub fn prep_lines() -> sql.Rows<PrepLines> { PrepLines.rows().read_only() }
pub fn editable_prep_lines(_: Manager) -> sql.Writable<PrepLines, sql.Everyone> { PrepLines.rows() }

pub type Dishes {}
Dishes is tables.Shared { name = "dish" }

pub fn dishes() -> sql.Rows<Dishes> { Dishes.rows().read_only() }
pub fn editable_dishes(_: Manager) -> sql.Writable<Dishes, sql.Everyone> { Dishes.rows() }

pub type DishLines {}
DishLines is tables.Shared { name = "dish_line" }

pub fn dish_lines() -> sql.Rows<DishLines> { DishLines.rows().read_only() }
pub fn editable_dish_lines(_: Manager) -> sql.Writable<DishLines, sql.Everyone> { DishLines.rows() }

pub type Records {}
Records is tables.Shared { name = "record" }

pub fn records() -> sql.Rows<Records> { Records.rows().read_only() }
pub fn editable_records(_: Manager) -> sql.Writable<Records, sql.Everyone> { Records.rows() }
pub fn new_records(_: Cook) -> sql.Writable<Records, sql.Everyone> { Records.rows() }

pub type RecordLines {}
RecordLines is tables.Shared { name = "record_line" }

pub fn record_lines() -> sql.Rows<RecordLines> { RecordLines.rows().read_only() }
pub fn new_record_lines(_: Cook) -> sql.Writable<RecordLines, sql.Everyone> { RecordLines.rows() }

pub type Sources {}
Sources is tables.Shared { name = "source" }

pub fn sources(_: Manager) -> sql.Writable<Sources, sql.Everyone> { Sources.rows() }

pub type Uploads {}
Uploads is tables.Shared { name = "upload" }

pub fn uploads(_: Manager) -> sql.Writable<Uploads, sql.Everyone> { Uploads.rows() }

pub type Sales {}
Sales is tables.Shared { name = "sale" }

pub fn sales(_: Manager) -> sql.Writable<Sales, sql.Everyone> { Sales.rows() }
