// Saved searches. Each is kept as its text, and is parsed again whenever it's run, so it only ever
// reaches the samples that its owner may see then.
import error
import json { Json }
import sql { Row }
import server/db { Page, Tx }
import server/http { Created, SignedIn }
import server/owned
import server/row
import server/row_ids { Id }
import server/verbs { Verbs }
import ./access { Searches, Viewer }
import ./label { Label }
import ./parameters
import ./queries { Count, Paging }
import ./samples { SampleView }
import ./turns

pub fn add_routes(edit router: http.Router<Text>) {
  router.change("POST /searches", add_search)
  router.query("GET /searches", list_searches)
  router.change("DELETE /searches/:id", delete_search)
  router.with(turns.route_options, group => {
    group.read("GET /searches/:id/samples", list_matches)
    group.read("GET /searches/:id/count", count_matches)
  })
}

const max_searches = 200  // for each account

data Search is Json, Row { id: Id<Searches>, name: Text, filter: Text, sort: Text }

type SearchText = Text where it.size <= 4_000
data NewSearch is Json { name: Label, filter: SearchText, sort: SearchText = "" }

fn add_search(viewer: Viewer, edit tx: Tx, new: NewSearch) -> Created<Search> {
  _ = queries.build(viewer, new.filter, new.sort)  // This refuses one that couldn't be run.
  searches = access.own_searches(viewer)
  if row.required(tx.one<Int>("select count(*) from {searches}")) >= max_searches {
    fail error.conflict("Delete a saved search to make room.", code: "too_many_searches")
  }

  added = tx.execute_one<Search>("""
    insert into {searches} (name, filter, sort) values ({new.name}, {new.filter}, {new.sort})
    on conflict (account_id, name) do nothing returning *
    """)

  Created(added else fail error.conflict("You have a search with that name.", code: "name_taken"))
}

fn list_searches(viewer: Viewer, edit tx: Tx, paging: owned.Wanted<100>) -> Page<Search> {
  tx.page<Search>(access.own_searches(viewer), "id", paging.page())
}

fn delete_search(viewer: Viewer, edit tx: Tx, id: Id<Searches>) {
  tx.must_change("delete from {access.own_searches(viewer)} where id = {id}")
}

// Someone else's search gets 404, as if it didn't exist.
fn find_search(viewer: Viewer, edit tx: Tx, id: Id<Searches>) -> Search {
  error.found(tx.find<Search>(access.own_searches(viewer), id))
}

// A count takes both too, so that it can be given a list's query.
const known_parameters: [Str; 2] = ["limit", "after"]

fn list_matches(
  caller: SignedIn<Text>,
  request: http.Request,
  id: Id<Searches>,
  paging: Paging,
) -> Page<SampleView> {
  parameters.check_search(request, known_parameters)
  turns.in_turn(caller, (viewer, tx) => {
    search = find_search(viewer, edit tx, id)
    queries.page(viewer, edit tx, queries.build(viewer, search.filter, search.sort), paging)
  })
}

fn count_matches(caller: SignedIn<Text>, request: http.Request, id: Id<Searches>) -> Count {
  parameters.check_search(request, known_parameters)
  turns.in_turn(caller, (viewer, tx) => {
    search = find_search(viewer, edit tx, id)
    queries.count(viewer, edit tx, queries.build(viewer, search.filter))
  })
}
