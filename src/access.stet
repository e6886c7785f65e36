// Who is calling, and which rows they may reach. A statement takes each table from one of these
// functions, which all need a caller, so a public route can't reach any.

import error
import json { Json }
import keys
import sql { Row }
import server/auth
import server/db { Tx }
import server/http { SignedIn }
import server/tables
import server/verbs

// ## Callers

// In order of rank, since the library knows a role by its number.
pub type Role = manager | staff
pub Role is Json
pub Role is Row

// The first migration adds this account, which is staff.
const admin_id = 1

// Whose token a request came with. The admin's has no hash, since it isn't stored.
pub type Login { account: Int, token_hash: [u8; 32]? }

fn Login.id(self) -> Text { "{@account}" }

data TokenOwner is Row { id: Int, role: Role }

// The admin's token is a setting. Every other is stored, as its hash.
pub fn sign_in(request: http.SignInRequest, admin_token: keys.Key) -> auth.SignIn<Login> {
  proof = auth.verify_key("ADMIN_TOKEN", request.bearer(), admin_token) catch e {
    return auth.key_unavailable(e)
  }

  if proof is not none {
    admin = Login { account: admin_id, token_hash: none }
    return auth.by_proof_lookup_with_id(proof, _ => :found(admin, Int(Role.staff)), Login.id)
  }

  auth.by_hash_with_id(request.bearer(), hash => find_token(hash), Login.id)
}

fn find_token(hash: [u8; 32]) -> auth.LookupResult<Login> {
  owner = Accounts.whole().find_by_token<TokenOwner>("token_hash", hash) else return :unknown
  :found(Login { account: owner.id, token_hash: hash }, Int(owner.role))
}

// `sign_in` runs before the body is read, and a caller can hold that back until their token has
// ended. So it's looked up again, in the request's own transaction.
fn check_token(caller: SignedIn<Login>, edit tx: Tx) {
  hash = caller.id.token_hash else return
  own = Accounts.readable(caller.owner())
  if tx.one<Int>("select id from {own} where token_hash = {hash}") is none { fail error.new(401) }
}

// Anyone with an account, which includes staff.
pub check Manager {}

pub Manager is verbs.Caller<Login> {
  checks = ["current token"]
  fn admit(take by: SignedIn<Login>, _given: (), edit tx: Tx) -> Manager {
    check_token(by, edit tx)
    Manager {}
  }
}

pub check Staff { by: http.Staff<Login> }

pub Staff is verbs.Caller<Login> {
  checks = ["current token"]
  fn admit(take by: http.Staff<Login>, _given: (), edit tx: Tx) -> Staff {
    check_token(http.caller_of_staff(by), edit tx)
    Staff { by }
  }
}

// ## Tables
// The server holds one exporter's data. Its managers share all of it, apart from the accounts.

pub type Accounts {}

Accounts is tables.OfMember {
  name = "account"
  member_column = "id"
}

pub fn accounts_for_staff(staff: Staff) -> sql.Writable<Accounts, sql.Everyone> {
  Accounts.whole().for_staff(staff.by)
}

pub type Items {}
Items is tables.Shared { name = "item" }
pub fn items(_: Manager) -> sql.Writable<Items, sql.Everyone> { Items.rows() }

pub type Markets {}
Markets is tables.Shared { name = "market" }
pub fn markets(_: Manager) -> sql.Writable<Markets, sql.Everyone> { Markets.rows() }

pub type Distributors {}
Distributors is tables.Shared { name = "distributor" }
pub fn distributors(_: Manager) -> sql.Writable<Distributors, sql.Everyone> { Distributors.rows() }

pub type Products {}
Products is tables.Shared { name = "product" }
pub fn products(_: Manager) -> sql.Writable<Products, sql.Everyone> { Products.rows() }

pub type Contents {}
Contents is tables.Shared { name = "content" }
pub fn contents(_: Manager) -> sql.Writable<Contents, sql.Everyone> { Contents.rows() }

pub type Shipments {}
Shipments is tables.Shared { name = "shipment" }
pub fn shipments(_: Manager) -> sql.Writable<Shipments, sql.Everyone> { Shipments.rows() }

pub type ShipmentLines {}
ShipmentLines is tables.Shared { name = "shipment_line" }

pub fn shipment_lines(_: Manager) -> sql.Writable<ShipmentLines, sql.Everyone> {
  ShipmentLines.rows()
}

pub type OpeningStock {}
OpeningStock is tables.Shared { name = "opening_stock" }
pub fn opening_stock(_: Manager) -> sql.Writable<OpeningStock, sql.Everyone> { OpeningStock.rows() }

pub type Reports {}
Reports is tables.Shared { name = "report" }
pub fn reports(_: Manager) -> sql.Writable<Reports, sql.Everyone> { Reports.rows() }

pub type Sales {}
Sales is tables.Shared { name = "sale" }
pub fn sales(_: Manager) -> sql.Writable<Sales, sql.Everyone> { Sales.rows() }
