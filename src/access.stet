// Who is calling, and which rows they may reach. A statement takes each table from one of these
// functions, and one that gives rows to write asks for a caller who may write them.

import json { Json }
import keys
import sql { Row }
import server/auth
import server/http { MaybeStaff, SignedIn }
import server/row_ids
import server/tables
import server/verbs

// ## Callers

// In order of rank. Each role may do all that the ones before it may.
pub type Role = teacher | technician | principal
pub Role is Json
pub Role is Row

const technician_rank = 1
claim technician_rank == Int(Role.technician)

pub type Technician = verbs.HasRole<Text, technician_rank>
pub type Principal = http.Staff<Text>

// The first migration adds this account, which is a principal's.
const admin_id: Str = "1"

data TokenOwner is Row { id: Int, role: Role }

// The admin's token is a setting. Every other is stored, as its hash.
pub fn sign_in(request: http.SignInRequest, admin_token: keys.Key) -> auth.SignIn<Text> {
  proof = auth.verify_key("ADMIN_TOKEN", request.bearer(), admin_token) catch e {
    return auth.key_unavailable(e)
  }

  if proof is not none {
    return auth.by_proof_lookup(proof, _ => :found(copy admin_id, Int(Role.principal)))
  }

  auth.by_hash(request.bearer(), hash => {
    owner = Accounts.whole().find_by_token<TokenOwner>("token_hash", hash) else return :unknown
    :found("{owner.id}", Int(owner.role))
  })
}

// ## Accounts

pub type Accounts {}

Accounts is tables.OfMember {
  name = "account"
  member_column = "id"
}

pub fn accounts(principal: Principal) -> sql.Writable<Accounts, sql.Everyone> {
  Accounts.whole().for_staff(principal)
}

// ## Buildings and floors
// Everyone may read them. A line for `row_ids.Table` lets a change reply with a row's text.

pub type Buildings {}
Buildings is tables.Shared { name = "building" }

pub Buildings is row_ids.Table {
  Key = Int
  fn column() -> row_ids.Column { Buildings.whole().ids_in("id") }
}

pub fn buildings() -> sql.Rows<Buildings> { Buildings.rows().read_only() }
pub fn buildings_to_edit(_: Principal) -> sql.Writable<Buildings, sql.Everyone> { Buildings.rows() }

pub type Floors {}

Floors is tables.Shared {
  name = "floor"
  fixed = ["building_id"]
}

pub Floors is row_ids.Table {
  Key = Int
  fn column() -> row_ids.Column { Floors.whole().ids_in("id") }
}

pub fn floors() -> sql.Rows<Floors> { Floors.rows().read_only() }
pub fn floors_to_edit(_: Principal) -> sql.Writable<Floors, sql.Everyone> { Floors.rows() }

// ## Carts
// Everyone may read them, so that a teacher can find one.

pub type Carts {}
Carts is tables.Shared { name = "cart" }

pub Carts is row_ids.Table {
  Key = Int
  fn column() -> row_ids.Column { Carts.whole().ids_in("id") }
}

pub fn carts() -> sql.Rows<Carts> { Carts.rows().read_only() }
pub fn carts_to_edit(_: Technician) -> sql.Writable<Carts, sql.Everyone> { Carts.rows() }

pub type Locations {}
Locations is tables.Shared { name = "location" }

pub fn locations() -> sql.Rows<Locations> { Locations.rows().read_only() }

pub fn locations_to_edit(_: Technician) -> sql.Writable<Locations, sql.Everyone> {
  Locations.rows()
}

// ## Repairs

pub type Repairs {}

Repairs is tables.Shared {
  name = "repair"
  fixed = ["cart_id"]
}

pub Repairs is row_ids.Table {
  Key = Int
  fn column() -> row_ids.Column { Repairs.whole().ids_in("id") }
}

pub fn repairs() -> sql.Rows<Repairs> { Repairs.rows().read_only() }
pub fn repairs_to_edit(_: Technician) -> sql.Writable<Repairs, sql.Everyone> { Repairs.rows() }

// ## Lessons

pub type Lessons {}

Lessons is tables.OfMember {
  name = "lesson"
  member_column = "teacher_id"
}

pub fn own_lessons(teacher: SignedIn<Text>) -> sql.Writable<Lessons> {
  Lessons.writable(teacher.owner())
}

pub fn all_lessons(principal: Principal) -> sql.Writable<Lessons, sql.Everyone> {
  Lessons.whole().for_staff(principal)
}

// A principal sees everyone's lessons, and anyone else only their own.
pub fn visible_lessons(user: MaybeStaff<Text>) -> sql.Rows<Lessons> {
  if user.staff is some(principal) { return all_lessons(principal).read_only() }
  Lessons.readable(user.caller.owner())
}

// ## Terms
// Everyone may read them.

pub type Terms {}
Terms is tables.Shared { name = "term" }

pub Terms is row_ids.Table {
  Key = Int
  fn column() -> row_ids.Column { Terms.whole().ids_in("id") }
}

pub fn terms() -> sql.Rows<Terms> { Terms.rows().read_only() }
pub fn terms_to_edit(_: Principal) -> sql.Writable<Terms, sql.Everyone> { Terms.rows() }
