// Filters, sorts, pages and counts the samples that a caller may see.
import codec
import error
import filters { Value }
import json { Json }
import sha256
import sql { Row }
import server/db { Page, Tx }
import server/db_query { Query, column }
import server/http { SignedIn }
import server/owned
import server/row
import server/verbs { Verbs }
import ./access { Samples, Viewer }
import ./chemistry { phosphate_mg_per_mole, sodium_mg_per_mole }
import ./fields
import ./filter_checks
import ./parameters
import ./ratio_keys
import ./samples { Sample, SampleView }
import ./turns

pub fn add_routes(edit router: http.Router<Text>) {
  router.with(turns.route_options, group => {
    group.read("GET /samples", list_samples)
    group.read("GET /samples/count", count_samples)
  })
}

const newest_first: Str = "-taken_at"

fn parse_order(sort: Str) -> List<filters.Sort> {
  filters.parse_sort(if sort.is_blank() { newest_first } else { sort })
}

// Fails with a 400 that says what's wrong with the filter or the sort order. Either may be blank.
// A client gets just the first 400, so it sees the order of these steps: the filter's text and
// rules, then the sort order's text, and then the library's checks, as for an unknown field.
pub fn build(viewer: Viewer, filter: Str, sort: Str = "") -> Query {
  parsed = filter_checks.parse(filter)
  var order = parse_order(sort)

  // Samples with no ratio come last in both directions.
  for edit key in order {
    key.null_is_smallest = key.descending and key.path == ["ratio"]
  }

  db_query.build("samples", parsed, order, _ => fields.sample_table(viewer))
}

pub type Paging = owned.Wanted<200>

// The library's cursor says which fields it's for, but not their directions. So a `next` begins
// with this, which is hashed because an order can be too long to repeat in a URL.
fn order_tag(sort: Str) -> Text {
  keys = parse_order(sort).map(key => (key.path, key.descending))
  codec.hex(sha256.sha256(json.encode(keys))[..8])
}

fn wrong_next() -> error.Error {
  error.bad_request("after has to be the value of next from an earlier page in this order")
}

pub fn page(
  viewer: Viewer,
  edit tx: Tx,
  filter: Str,
  sort: Str,
  paging: Paging,
) -> Page<SampleView> {
  claim if succeeds {
    every item in result.items { viewer.may_see(item.plant) }
  }

  (query, tag) = (build(viewer, filter, sort), order_tag(sort))
  var wanted = paging.page()
  wanted.after = wanted.after.map(after => copy (after.strip_prefix(tag) else fail wrong_next()))
  found = query.page_in<Sample>(edit tx, wanted)
  items = found.items.map(sample => sample.view_for(viewer))
  Page { items, next: found.next.map(cursor => tag + cursor) }
}

pub type Count { count: Int }
pub Count is Json

data Counted is Row { plant: Text }
data Subtotal is Row { plant: Text, count: Int }

pub fn count(viewer: Viewer, edit tx: Tx, query: Query) -> Count {
  claim if succeeds and not viewer.sees_every_plant() {
    any Tx.all<Subtotal>(_, _) returned found {
      result.count == found.filter(each => viewer.may_see(each.plant)).sum(each => each.count)
    }
  }

  // Counting every plant's samples by plant would take twice as long.
  if viewer.sees_every_plant() {
    return Count { count: row.required(tx.one<Int>(query.select_count())) }
  }

  // Like a page, this fails if the database has included another plant's samples.
  subtotals = tx.all<Subtotal>("select plant, count(*) from {query.rows<Counted>()} group by plant")
  if not subtotals.all(each => viewer.may_see(each.plant)) {
    panic("a statement counted another plant's samples")
  }

  Count { count: subtotals.sum(each => each.count) }
}

// A count takes them all too, so that it can be given a list's query.
const known_parameters: [Str; 4] = ["filter", "sort", "limit", "after"]

data Wanted is http.Query { filter: Text = "", sort: Text = "" }

fn list_samples(
  caller: SignedIn<Text>,
  request: http.Request,
  wanted: Wanted,
  paging: Paging,
) -> Page<SampleView> {
  parameters.check_search(request, known_parameters)
  turns.in_turn(caller, (viewer, tx) => page(viewer, edit tx, wanted.filter, wanted.sort, paging))
}

fn count_samples(caller: SignedIn<Text>, request: http.Request, wanted: Wanted) -> Count {
  parameters.check_search(request, known_parameters)
  turns.in_turn(caller, (viewer, tx) => count(viewer, edit tx, build(viewer, wanted.filter)))
}
