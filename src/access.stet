// Who is calling, and which rows they may reach. A statement takes each table from one of these
// functions, so a handler can't forget whose rows it may use.
import keys
import sql
import server/auth
import server/http { Staff }
import server/row_ids
import server/tables

// ## Callers

// In order of rank, since the library knows a role by its number.
pub type Role = chemist | corporate | admin

// The library's "staff" is the admin, and not the corporate staff.
pub type Admin = Staff<Text>

const admin_id: Str = "1"

// The admin's token is a setting.
pub fn sign_in(request: http.SignInRequest, admin_token: keys.Key) -> auth.SignIn<Text> {
  proof = auth.verify_key("ADMIN_TOKEN", request.bearer(), admin_token) catch e {
    return auth.key_unavailable(e)
  }

  auth.by_proof_lookup(proof, _ => :found(copy admin_id, Int(Role.admin)))
}

// ## Plants

pub type Plants {}

Plants is tables.Shared {
  name = "plant"
  fixed = ["time_zone"]
}

pub Plants is row_ids.Table {
  fn column() -> row_ids.Column { Plants.whole().ids_in("id") }
}

pub fn plants_for_admin(_: Admin) -> sql.Writable<Plants, sql.Everyone> { Plants.rows() }
