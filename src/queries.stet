// Filters, sorts, pages and counts the samples that a caller may see.
import json { Json }
import sql { Row }
import server/db { Page, Tx }
import server/db_query { Query }
import server/http { SignedIn }
import server/owned
import server/row
import server/verbs { Verbs }
import ./access { Viewer }
import ./fields
import ./filter_checks
import ./parameters
import ./samples { Sample, SampleView }
import ./sort_orders { SortOrder }
import ./turns

pub fn add_routes(edit router: http.Router<Text>) {
  router.with(turns.route_options, group => {
    group.read("GET /samples", list_samples)
    group.read("GET /samples/count", count_samples)
  })
}

// The samples that match a filter, in a sort order, ready to be paged or counted.
pub type Selection { pub readonly query: Query, order: SortOrder }

// Fails with a 400 that says what's wrong with the filter or the sort order. Either may be blank.
// A client gets just the first 400, so it sees the order of these steps: the filter's text and
// rules, then the sort order's text, and then the library's checks, as for an unknown field.
pub fn build(viewer: Viewer, filter: Str, sort: Str = "") -> Selection {
  parsed = filter_checks.parse(filter)
  order = sort_orders.parse(sort)
  query = db_query.build("samples", parsed, order.keys, _ => fields.sample_table(viewer))
  Selection { query, order }
}

pub type Paging = owned.Wanted<200>

pub fn page(viewer: Viewer, edit tx: Tx, selection: Selection, paging: Paging) -> Page<SampleView> {
  claim if succeeds {
    every item in result.items { viewer.may_see(item.plant) }
  }

  tag = selection.order.tag()
  var wanted = paging.page()
  wanted.after = wanted.after.map(after => tag.cursor_in(after))
  found = selection.query.page_in<Sample>(edit tx, wanted)
  items = found.items.map(sample => sample.view_for(viewer))
  Page { items, next: found.next.map(cursor => tag.next_for(cursor)) }
}

pub type Count { count: Int }
pub Count is Json

data Counted is Row { plant: Text }
data Subtotal is Row { plant: Text, count: Int }

pub fn count(viewer: Viewer, edit tx: Tx, selection: Selection) -> Count {
  claim if succeeds and not viewer.sees_every_plant() {
    any Tx.all<Subtotal>(_, _) returned found {
      result.count == found.filter(each => viewer.may_see(each.plant)).sum(each => each.count)
    }
  }

  query = selection.query

  // Counting every plant's samples by plant would take twice as long.
  if viewer.sees_every_plant() {
    return Count { count: row.required(tx.one<Int>(query.select_count())) }
  }

  // Like a page, this fails if the database has included another plant's samples.
  subtotals = tx.all<Subtotal>("select plant, count(*) from {query.rows<Counted>()} group by plant")
  if not subtotals.all(each => viewer.may_see(each.plant)) {
    panic("a statement counted another plant's samples")
  }

  Count { count: subtotals.sum(each => each.count) }
}

// A count takes them all too, so that it can be given a list's query.
const known_parameters: [Str; 4] = ["filter", "sort", "limit", "after"]

data Wanted is http.Query { filter: Text = "", sort: Text = "" }

fn list_samples(
  caller: SignedIn<Text>,
  request: http.Request,
  wanted: Wanted,
  paging: Paging,
) -> Page<SampleView> {
  parameters.check_search(request, known_parameters)
  turns.in_turn(caller, (viewer, tx) => {
    page(viewer, edit tx, build(viewer, wanted.filter, wanted.sort), paging)
  })
}

fn count_samples(caller: SignedIn<Text>, request: http.Request, wanted: Wanted) -> Count {
  parameters.check_search(request, known_parameters)
  turns.in_turn(caller, (viewer, tx) => count(viewer, edit tx, build(viewer, wanted.filter)))
}
