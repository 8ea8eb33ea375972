// Helpers for tests that run the real server beside an empty database, on a simulated network and
// clock. The clock starts on 2027-03-01, just after 09:00 UTC.
import json
import sql { Sql }
import server/db { Schema }
import server/jobs_sql
import server/scenarios { Reply, TestClient, as_user, mail_relay_address }
import server/test_db
import ./chemistry { Bracket, bracket }
import ./database
import ./main

pub const admin_token: Str = "the admin's token for tests"

pub fn with_server(scene: fn()) { with_database(database.Migrations.steps, [], scene) }

// The database has had `steps` and then `inserts`. The server runs any later steps as it starts.
pub fn with_database(steps: [db.Step], inserts: [Sql], autostart: Bool = true, scene: fn()) {
  token = "ADMIN_TOKEN={admin_token}"
  relay = "SMTP={mail_relay_address("smtp")}"
  settings: [Str; 3] = [token, relay, "MAIL_FROM=records@example.com"]
  test_db.run(main.main, steps, autostart, settings: settings, inserts: inserts, scene)
}

pub fn with_token(name: Str, token: Str) -> TestClient {
  as_user(name).with_header("authorization", "Bearer {token}")
}

pub fn admin() -> TestClient { with_token("admin", admin_token) }

pub fn post_plant(id: Str, time_zone: Str = "UTC") -> Reply {
  body = json.object().put("id", id).put("name", "Plant {id}").put("time_zone", time_zone)
  admin().post("/plants", body.finish())
}

pub fn set_up_plant(id: Str, time_zone: Str = "UTC") {
  expect post_plant(id, time_zone).status() == 201
}

fn add_account(name: Str, take fields: json.Writer) -> TestClient {
  id = admin().post("/accounts", fields.put("name", name).finish()).int_at("id")
  with_token(name, admin().post("/accounts/{id}/token", "").text_at("token"))
}

// Their address is their name at example.com.
pub fn add_chemist(name: Str, plant: Str) -> TestClient {
  fields = json.object().put("role", "chemist").put("plant", plant)
  add_account(name, fields.put("email", "{name}@example.com"))
}

// Adds the plant north, and returns Ann, its chemist.
pub fn north_chemist(time_zone: Str = "UTC") -> TestClient {
  set_up_plant("north", time_zone)
  add_chemist("ann", "north")
}

pub fn add_corporate(name: Str) -> TestClient {
  add_account(name, json.object().put("role", "corporate"))
}

// The defaults are in band, with a ratio of 2.479.
pub data Entry is json.Json {
  boiler: Text = "B1",
  taken_at: Text = "2027-03-01T08:00:00Z",
  sodium_ug_l: Int = 3_000,
  phosphate_ug_l: Int = 5_000,
  ph: F64 = 9.4,
  pressure_kpa: Int = 12_000,
}

pub fn post_sample(chemist: TestClient, entry: Entry = Entry {}) -> Reply {
  chemist.post("/samples", json.encode(entry))
}

// Returns the new sample's id.
pub fn enter(chemist: TestClient, entry: Entry = Entry {}) -> Int {
  post_sample(chemist, entry).int_at("id")
}

// ## Searching

// Follows a list to its end, and returns the ids. `path` has to have a query.
pub fn ids_on_all_pages(client: TestClient, path: Str, limit: Int = 2) -> List<Int> {
  var ids = List<Int>(), after = ""
  loop {
    page = json.parse(client.get("{path}&limit={limit}&after={after}").body)
    for item in page.at("items").items() { ids.push(item.at("id").int()) }
    after = page.at("next").opt_text() else return ids
  }
}

pub fn post_search(client: TestClient, name: Str, filter: Str, sort: Str = "") -> Reply {
  body = json.object().put("name", name).put("filter", filter).put("sort", sort)
  client.post("/searches", body.finish())
}

pub const search_routes: [Str; 4] = [
  "/samples", "/samples/count", "/searches/:id/samples", "/searches/:id/count",
]

pub fn get_count(client: TestClient, filter: Str) -> Reply {
  client.get("/samples/count?filter={filter.percent_encode()}")
}

pub fn count_of(client: TestClient, filter: Str) -> Int {
  get_count(client, filter).int_at("count")
}

pub fn boilers_on(page: Reply) -> Text {
  List.filled_by(page.int_at("items.size"), i => page.text_at("items.{i}.boiler")).join(" ")
}

// The reply has to be a 400 that names the field, and ends with the advice.
pub fn expect_refused(reply: Reply, field: Str, advice: Str = "") {
  expect reply.status() == 400 and reply.text_at("field") == field
  expect reply.text_at("error").starts_with("{field}: ")
  expect reply.text_at("error").ends_with(advice)
}

// `sides` has the signs of left minus right for which it's true.
pub table Operator | text: Str | sides: [Int] {
  equal            | "="       | [0]
  unequal          | "!="      | [-1, 1]
  less             | "<"       | [-1]
  at_most          | "<="      | [-1, 0]
  greater          | ">"       | [1]
  at_least         | ">="      | [0, 1]
  one_of           | "in"      | [0]
  none_of          | "not in"  | [-1, 1]
}

// What a comparison may be put inside, at X. None of these changes which samples it matches.
pub table Setting | text: Str {
  twice_negated   | "not (not (X))"
  after_and       | "ph > 0 and (X)"
  before_or       | "(X) or ph < 0"
  never_reached   | "(X) and (true or (X))"
}

pub type Settings = List<Setting> where it.size <= 4

pub fn put_inside(comparison: Str, settings: Settings) -> Text {
  var filter = copy comparison
  for setting in settings { filter = setting.text.replace("X", filter) }
  filter
}

// ## The test's own statements

// This can't take a closure, since that would use the `Db` from where it's written. So a test that
// needs the transaction itself has a `with` of its own.
pub fn run_sql(statement: sql.Statement) {
  with db.Pool = db.new_pool(), db.Db = test_db.of_scene() {
    db.transaction(tx => tx.execute(statement))
  }
}

pub fn stored_samples() -> Size { test_db.rows("select id from sample").size }

// Adds a copy of the first sample that was entered, under each of these ids. `changes` is a JSON
// object of other columns to change.
pub fn copy_sample(ids: List<Int>, changes: Str = `{}`) -> sql.Statement {
  """
    insert into sample
    select (jsonb_populate_record(sample, jsonb_build_object('id', new_id) || {changes}::jsonb)).*
    from sample, unnest({ids}::int8[]) new_id
    where id = (select min(id) from sample where id > 0)
    """
}

// Saves a search for Ann without checking it, as an earlier build might have. Returns its path.
pub fn save_old_search(ann: TestClient, filter: Str) -> Text {
  run_sql("insert into search (account_id, name, filter, sort) values (2, 'Old', {filter}, '')")
  "/searches/{ann.get("/searches").int_at("items.0.id")}"
}

// ## Tables of bands

pub const table_a: List<Bracket> = [
  bracket(0, 2.60, 3.00, 9.80, 10.60),
  bracket(11_000, 2.70, 3.00, 9.20, 9.80),
]

pub const table_b: List<Bracket> = [bracket(0, 2.30, 2.60, 9.00, 9.60)]

pub fn table_body(effective_from: Str, brackets: [Bracket] = table_a) -> Text {
  body = json.object().put("effective_from", effective_from).put("reason", "New limits")
  body.put("brackets", brackets).finish()
}

pub fn post_table(
  client: TestClient,
  effective_from: Str,
  brackets: [Bracket] = table_a,
  plant: Str = "north",
) -> Reply {
  client.post("/plants/{plant}/bands", table_body(effective_from, brackets))
}

pub fn post_trial(
  client: TestClient,
  brackets: [Bracket] = table_a,
  filter: Str = "",
  plant: Str = "north",
) -> Reply {
  body = json.object().put("brackets", brackets).put("filter", filter)
  client.post("/plants/{plant}/bands/trial", body.finish())
}

// ## Plants, people and samples that many tests use

// Their accounts are 2, 3 and 4.
pub data Cast { ann: TestClient, sam: TestClient, cy: TestClient }

// Ann is north's chemist, Sam is south's, and Cy is corporate.
pub fn with_two_plants(scene: fn(Cast)) {
  with_server(() => {
    for plant in ["north", "south"] { set_up_plant(plant) }
    (ann, sam) = (add_chemist("ann", "north"), add_chemist("sam", "south"))
    scene(Cast { ann, sam, cy: add_corporate("cy") })
  })
}

// Returns their ids in the order they were entered. Numbering them from 1, samples 1, 3, 5 and 6
// are north's, and 2 and 4 are south's. 3, 4 and 6 are flagged.
pub fn enter_six_samples(cast: Cast) -> List<Int> {
  [
    enter(cast.ann, Entry { boiler: "B2", taken_at: "2027-02-27T10:00:00Z" }),
    enter(cast.sam, Entry { boiler: "B1", taken_at: "2027-02-28T10:00:00Z" }),
    enter(cast.ann, Entry { boiler: "B1", taken_at: "2027-02-28T10:00:00Z", ph: 10.5 }),
    enter(cast.sam, Entry { boiler: "B3", taken_at: "2027-02-26T10:00:00Z", ph: 8.5 }),
    enter(cast.ann, Entry { boiler: "B1", taken_at: "2027-02-28T10:00:00Z" }),
    enter(cast.ann, Entry { boiler: "B2", taken_at: "2027-03-01T00:00:00Z", sodium_ug_l: 4_000 }),
  ]
}

// Ann has entered one sample whose ratio is high, and two that aren't flagged.
pub fn with_one_high_sample(scene: fn(TestClient)) {
  with_server(() => {
    ann = north_chemist()
    for sodium_ug_l in [3_600, 3_100, 3_100] { _ = enter(ann, Entry { sodium_ug_l }) }
    scene(ann)
  })
}

// North is in Chicago. The scene is given Ann, who has entered a sample of each of the boilers B1
// to B5, taken at 08:00 there on 1 to 5 March 2026, with 3,100 to 3,104 µg/L of sodium.
pub fn with_five_mornings(scene: fn(TestClient)) {
  with_server(() => {
    ann = north_chemist("America/Chicago")
    for day in 1..=5 {
      taken_at = "2026-03-0{day}T08:00:00-06:00"
      _ = enter(ann, Entry { boiler: "B{day}", taken_at, sodium_ug_l: 3_099 + day })
    }

    scene(ann)
  })
}

// The stand-ins flag H, whose ratio is 2.974, and pass W, whose ratio is 2.561. Table A does the
// opposite.
pub fn sample_h(taken_at: Str) -> Entry { Entry { taken_at, sodium_ug_l: 3_600 } }
pub fn sample_w(taken_at: Str) -> Entry { Entry { taken_at, sodium_ug_l: 3_100 } }

// ## What earlier builds left

// `migrations` is how many of today's steps that build had.
pub table EarlierBuild | migrations: Size {
  first                | 9
  before_mail_outcomes | 21
  before_ratio_search  | 29
  before_tidying       | 30
}

pub fn EarlierBuild.steps(self) -> List<db.Step> { copy database.Migrations.steps[..@migrations] }

// That build added north and its chemist Ann, and stored what `insert` does. Today's build has then
// started on its database. The scene is given Ann.
pub fn with_upgrade_from(build: EarlierBuild, insert: Sql, scene: fn(TestClient)) {
  inserts: [Sql; 3] = [
    "insert into plant values ('north', 'North', 'UTC', '2027-03-02T06:00:00Z')",
    """
      insert into account (name, role, plant, email)
      values ('ann', 'chemist', 'north', 'ann@example.com')
      """,
    insert,
  ]

  with_database(build.steps(), inserts, () => {
    scene(with_token("ann", admin().post("/accounts/2/token", "").text_at("token")))
  })
}

// An earlier build judged two of north's samples by other brackets. Sample 1 was in band and sample
// 2 was flagged, and today's brackets would say the opposite of each. The scene is given Ann.
pub fn with_samples_from_other_brackets(scene: fn(TestClient)) {
  stored: Sql = """
    insert into sample (
      plant, boiler, taken_at, date, entered_by, sodium_ug_l, phosphate_ug_l, ph, pressure_kpa,
      ratio_min, ratio_max, ph_min, ph_max, ratio_level, ph_level, out_of_band)
    values
      ('north', 'B1', '2027-03-01T07:00:00Z', '2027-03-01', 2, 3600, 5000, 10.00, 12000,
        2.60, 3.00, 9.50, 10.10, 'within', 'within', false),
      ('north', 'B1', '2027-03-01T07:30:00Z', '2027-03-01', 2, 3000, 5000, 9.40, 12000,
        2.60, 3.00, 9.50, 10.10, 'low', 'low', true)
    """

  with_upgrade_from(:first, stored, scene)
}

// The queue of the mail's copies, as every earlier build had it. It's written out again, so that a
// change to the code's doesn't change both.
data OldCopy is json.Json { account: Int, date: Text }
data OldQueue {}

OldQueue is jobs_sql.Queue<Text> {
  name = "digests"
  Value = OldCopy
}

pub fn queue_old_copy(account: Int, date: Str) {
  with db.Pool = db.new_pool(), db.Db = test_db.of_scene() {
    db.transaction(tx => OldQueue {}.add(edit tx, "north", OldCopy { account, date }))
  }
}
