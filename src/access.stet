// Who is calling, and which rows they may reach. A statement takes each table from one of these
// functions, and one that gives rows to write asks for a caller who may write them.

import error
import json { Json }
import keys
import sql { Row }
import server/auth
import server/db { Tx }
import server/http { MaybeStaff, SignedIn, Staff }
import server/row_ids
import server/tables
import server/verbs

// ## Callers

// In order of rank. Each role may do all that the ones before it may.
pub type Role = teacher | technician | principal
pub Role is Json
pub Role is Row

// The first migration adds this account, which is a principal's.
pub const admin_id = 1

// Who signed in, and with which stored token. The admin's token isn't stored.
pub type User { id: Int, token_hash: [u8; 32]? }

fn User.account_id(self) -> Text { "{@id}" }

data TokenOwner is Row { id: Int, role: Role }

// The admin's token is a setting. Every other is stored, as its hash.
pub fn sign_in(request: http.SignInRequest, admin_token: keys.Key) -> auth.SignIn<User> {
  proof = auth.verify_key("ADMIN_TOKEN", request.bearer(), admin_token) catch e {
    return auth.key_unavailable(e)
  }

  if proof is not none {
    return auth.by_proof_lookup_with_id(
      proof,
      _ => :found(User { id: admin_id, token_hash: none }, Int(Role.principal)),
      user => user.account_id(),
    )
  }

  auth.by_hash_with_id(request.bearer(), hash => find_user(hash), user => user.account_id())
}

fn find_user(hash: [u8; 32]) -> auth.LookupResult<User> {
  owner = Accounts.whole().find_by_token<TokenOwner>("token_hash", hash) else return :unknown
  :found(User { id: owner.id, token_hash: hash }, Int(owner.role))
}

// A token can be withdrawn after `sign_in` has found it. So each kind of caller looks for it again,
// in the transaction that makes their change.
fn check_token(edit tx: Tx, caller: SignedIn<User>) {
  hash = caller.id.token_hash else return
  own = Accounts.readable(caller.owner())
  if tx.one<Int>("select id from {own} where token_hash = {hash}") is none {
    fail error.new(401, code: "token_withdrawn")
  }
}

// Anyone who has signed in, since every role may do what a teacher may.
pub check Teacher { by: MaybeStaff<User> }

pub Teacher is verbs.Caller<User> {
  checks = ["token"]
  fn admit(take by: MaybeStaff<User>, _given: (), edit tx: Tx) -> Teacher {
    check_token(edit tx, by.caller)
    Teacher { by }
  }
}

pub fn Teacher.as_principal(self) -> Principal? { Principal { by: try @by.staff } }

pub check Technician {}

pub Technician is verbs.Caller<User> {
  checks = ["token"]
  role = Int(Role.technician)
  fn admit(take by: SignedIn<User>, _given: (), edit tx: Tx) -> Technician {
    check_token(edit tx, by)
    Technician {}
  }
}

pub check Principal { by: Staff<User> }

pub Principal is verbs.Caller<User> {
  checks = ["token"]
  fn admit(take by: Staff<User>, _given: (), edit tx: Tx) -> Principal {
    check_token(edit tx, http.caller_of_staff(by))
    Principal { by }
  }
}

// ## Accounts

pub type Accounts {}

Accounts is tables.OfMember {
  name = "account"
  member_column = "id"
}

pub fn accounts(principal: Principal) -> sql.Writable<Accounts, sql.Everyone> {
  Accounts.whole().for_staff(principal.by)
}

// ## Buildings and floors
// Everyone may read them. A line for `row_ids.Table` lets a change reply with a row's text.

pub type Buildings {}
Buildings is tables.Shared { name = "building" }

pub Buildings is row_ids.Table {
  Key = Int
  fn column() -> row_ids.Column { Buildings.whole().ids_in("id") }
}

pub fn buildings() -> sql.Rows<Buildings> { Buildings.rows().read_only() }
pub fn buildings_to_edit(_: Principal) -> sql.Writable<Buildings, sql.Everyone> { Buildings.rows() }

pub type Floors {}

Floors is tables.Shared {
  name = "floor"
  fixed = ["building_id"]
}

pub Floors is row_ids.Table {
  Key = Int
  fn column() -> row_ids.Column { Floors.whole().ids_in("id") }
}

pub fn floors() -> sql.Rows<Floors> { Floors.rows().read_only() }
pub fn floors_to_edit(_: Principal) -> sql.Writable<Floors, sql.Everyone> { Floors.rows() }

// ## Carts
// Everyone may read them, so that a teacher can find one.

pub type Carts {}
Carts is tables.Shared { name = "cart" }

pub Carts is row_ids.Table {
  Key = Int
  fn column() -> row_ids.Column { Carts.whole().ids_in("id") }
}

pub fn carts() -> sql.Rows<Carts> { Carts.rows().read_only() }
pub fn carts_to_edit(_: Technician) -> sql.Writable<Carts, sql.Everyone> { Carts.rows() }

pub type Locations {}
Locations is tables.Shared { name = "location" }

pub fn locations() -> sql.Rows<Locations> { Locations.rows().read_only() }

pub fn locations_to_edit(_: Technician) -> sql.Writable<Locations, sql.Everyone> {
  Locations.rows()
}

// ## Repairs

pub type Repairs {}

Repairs is tables.Shared {
  name = "repair"
  fixed = ["cart_id"]
}

pub Repairs is row_ids.Table {
  Key = Int
  fn column() -> row_ids.Column { Repairs.whole().ids_in("id") }
}

pub fn repairs() -> sql.Rows<Repairs> { Repairs.rows().read_only() }
pub fn repairs_to_edit(_: Technician) -> sql.Writable<Repairs, sql.Everyone> { Repairs.rows() }

// ## Lessons

pub type Lessons {}

Lessons is tables.OfMember {
  name = "lesson"
  member_column = "teacher_id"
}

pub fn own_lessons(teacher: Teacher) -> sql.Writable<Lessons> {
  Lessons.writable(teacher.by.caller.owner())
}

pub fn all_lessons(principal: Principal) -> sql.Writable<Lessons, sql.Everyone> {
  Lessons.whole().for_staff(principal.by)
}

// A principal sees everyone's lessons, and anyone else only their own.
pub fn visible_lessons(teacher: Teacher) -> sql.Rows<Lessons> {
  if teacher.as_principal() is some(principal) { return all_lessons(principal).read_only() }
  Lessons.readable(teacher.by.caller.owner())
}

// ## Terms
// Everyone may read them.

pub type Terms {}
Terms is tables.Shared { name = "term" }

pub Terms is row_ids.Table {
  Key = Int
  fn column() -> row_ids.Column { Terms.whole().ids_in("id") }
}

pub fn terms() -> sql.Rows<Terms> { Terms.rows().read_only() }
pub fn terms_to_edit(_: Principal) -> sql.Writable<Terms, sql.Everyone> { Terms.rows() }
