// Who is calling, and which rows they may reach. A statement can't name a table, and has to take
// it from one of these functions, so a handler can't forget whose rows it may touch.
import keys
import sql
import server/auth
import server/http { SignedIn }
import server/row_ids
import server/tables

// ## Callers

// The admin's token is a setting.
pub fn sign_in(request: http.SignInRequest, admin_token: keys.Key) -> auth.SignIn<Text> {
  proof = auth.verify_key("ADMIN_TOKEN", request.bearer(), admin_token) catch e {
    return auth.key_unavailable(e)
  }

  auth.by_proof_lookup(proof, _ => :found("1", 0))
}

// ## Employers

pub type Employers {}
Employers is tables.Shared { name = "employer" }

// A change that replies with a row's text has to give that row's `Id`, which this allows.
pub Employers is row_ids.Table {
  Key = Int
  fn column() -> row_ids.Column { Employers.whole().ids_in("id") }
}

pub fn editable_employers(_: SignedIn<Text>) -> sql.Writable<Employers, sql.Everyone> {
  Employers.rows()
}
