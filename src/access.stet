// Who is calling, and which rows they may reach. A statement takes each table from one of these
// functions, which all need a caller, so a public route can't reach any.

import json { Json }
import keys
import sql { Row }
import server/auth
import server/http { MaybeStaff, SignedIn, Staff }
import server/tables

// ## Callers

// In order of rank, since the library knows a role by its number.
pub type Role = manager | staff
pub Role is Json
pub Role is Row

// The first migration adds this account, which is staff.
const admin_id: Str = "1"

data TokenOwner is Row { id: Int, role: Role }

// The admin's token is a setting. Every other is stored, as its hash.
pub fn sign_in(request: http.SignInRequest, admin_token: keys.Key) -> auth.SignIn<Text> {
  proof = auth.verify_key("ADMIN_TOKEN", request.bearer(), admin_token) catch e {
    return auth.key_unavailable(e)
  }

  if proof is not none {
    return auth.by_proof_lookup(proof, _ => :found(copy admin_id, Int(Role.staff)))
  }

  auth.by_hash(request.bearer(), hash => {
    owner = Accounts.whole().find_by_token<TokenOwner>("token_hash", hash) else return :unknown
    :found("{owner.id}", Int(owner.role))
  })
}

// ## Tables
// The server holds one exporter's data. Its managers share all of it, apart from the accounts.

// Anyone with an account, which includes staff.
pub type Manager = SignedIn<Text>

pub type Accounts {}

Accounts is tables.OfMember {
  name = "account"
  member_column = "id"
}

pub fn accounts_for_staff(staff: Staff<Text>) -> sql.Writable<Accounts, sql.Everyone> {
  Accounts.whole().for_staff(staff)
}

pub type Items {}
Items is tables.Shared { name = "item" }
pub fn items(_: Manager) -> sql.Writable<Items, sql.Everyone> { Items.rows() }

pub type Markets {}
Markets is tables.Shared { name = "market" }
pub fn markets(_: Manager) -> sql.Writable<Markets, sql.Everyone> { Markets.rows() }

pub type Distributors {}
Distributors is tables.Shared { name = "distributor" }
pub fn distributors(_: Manager) -> sql.Writable<Distributors, sql.Everyone> { Distributors.rows() }

pub type Products {}
Products is tables.Shared { name = "product" }
pub fn products(_: Manager) -> sql.Writable<Products, sql.Everyone> { Products.rows() }

pub type Contents {}
Contents is tables.Shared { name = "content" }
pub fn contents(_: Manager) -> sql.Writable<Contents, sql.Everyone> { Contents.rows() }

pub type Shipments {}
Shipments is tables.Shared { name = "shipment" }
pub fn shipments(_: Manager) -> sql.Writable<Shipments, sql.Everyone> { Shipments.rows() }

pub type ShipmentLines {}
ShipmentLines is tables.Shared { name = "shipment_line" }

pub fn shipment_lines(_: Manager) -> sql.Writable<ShipmentLines, sql.Everyone> {
  ShipmentLines.rows()
}

pub type OpeningStock {}
OpeningStock is tables.Shared { name = "opening_stock" }
pub fn opening_stock(_: Manager) -> sql.Writable<OpeningStock, sql.Everyone> { OpeningStock.rows() }

pub type Reports {}
Reports is tables.Shared { name = "report" }
pub fn reports(_: Manager) -> sql.Writable<Reports, sql.Everyone> { Reports.rows() }

pub type Sales {}
Sales is tables.Shared { name = "sale" }
pub fn sales(_: Manager) -> sql.Writable<Sales, sql.Everyone> { Sales.rows() }
