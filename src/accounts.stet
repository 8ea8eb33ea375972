// The admin adds and removes accounts, and hands out their tokens.
import error
import json { Json }
import smtp
import sql { Row }
import server/auth
import server/db { Page, Tx }
import server/http { Created }
import server/owned
import server/row
import server/row_ids { Id }
import server/verbs { Verbs }
import ./access { Accounts, Admin, Plants, Role }
import ./label { Label }
import ./plants { Plant, PlantId }

pub fn add_routes(edit router: http.Router<Text>) {
  router.change("POST /accounts", add_account)
  router.query("GET /accounts", list_accounts)
  router.change("DELETE /accounts/:id", remove_account)

  // A token is never stored, so a retry can't be sent the same one. It gets a new one.
  router.change("POST /accounts/:id/token", replace_token, key: :ignored)
}

data Account is Json, Row { id: Id<Accounts>, name: Text, role: Role, plant: Text?, email: Text? }

type Email = Text where smtp.Address.parse(it) is not none, "must be an email address"

type NewAccount = chemist(NewChemist) | corporate(NewCorporate)
NewAccount is Json { tag = :member("role") }

data NewChemist { name: Label, plant: PlantId, email: Email }
data NewCorporate { name: Label }

fn add_account(admin: Admin, edit tx: Tx, new: NewAccount) -> Created<Account> {
  accounts = access.accounts_for_admin(admin)
  added = match new {
    :chemist(chemist) => {
      plant = tx.find<Plant>(access.plants_for_admin(admin), Id<Plants>(chemist.plant))
      _ = error.check_field("plant", plant, "must be a plant's id")
      tx.execute_one<Account>("""
        insert into {accounts} (name, role, plant, email)
        values ({chemist.name}, 'chemist', {chemist.plant}, {chemist.email}) returning *
        """)
    }
    :corporate(person) => tx.execute_one<Account>(
      "insert into {accounts} (name, role) values ({person.name}, 'corporate') returning *"
    )
  }

  Created(row.required(added))
}

fn list_accounts(admin: Admin, edit tx: Tx, paging: owned.Wanted<100>) -> Page<Account> {
  tx.page<Account>(access.accounts_for_admin(admin), "id", paging.page())
}

// The row stays, as a record of who entered their samples.
fn remove_account(admin: Admin, edit tx: Tx, id: Int) {
  accounts = access.accounts_for_admin(admin)
  tx.must_change("update {accounts} set removed_at = now(), token_hash = null where id = {id}")
}

// The account's last token stops working.
fn replace_token(admin: Admin, edit tx: Tx, id: Int) -> http.Response {
  token = auth.new_token()
  accounts = access.accounts_for_admin(admin)
  tx.must_change("update {accounts} set token_hash = {token.hash} where id = {id}")
  http.json_with_token(201, "token", token)
}
