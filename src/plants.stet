// The plants, which the admin adds.
import error
import json { Json }
import sql { Row }
import time
import tzdata
import zone
import server/db { Page, Tx }
import server/http { Created }
import server/owned
import server/row_ids { Id }
import server/verbs { Verbs }
import ./access { Admin, Plants, Viewer }
import ./label { Label }

pub fn add_routes(edit router: http.Router<Text>) {
  router.change("POST /plants", add_plant)
  router.query("GET /plants", list_plants)
}

// A short code, such as "north", that people can type in a filter.
pub type PlantId = Text
  where is_plant_id(it), "must be 1 to 40 lower-case letters, digits or hyphens"

fn is_plant_id(text: Str) -> Bool {
  1 <= text.size <= 40 and text.bytes.all(byte => byte is 'a'..='z' | '0'..='9' | '-')
}

pub data Plant is Json, Row { id: Id<Plants>, name: Text, time_zone: Text }

pub fn Plant.zone(self) -> zone.Zone {
  tzdata.load(@time_zone) else panic("a plant's time zone was checked when it was added")
}

// The date on the plant's own clocks.
pub fn Plant.date_at(self, moment: Moment) -> time.Date { @zone().to_local(moment).date }

// This leaves the night shift time to enter the last samples of the day before.
const digest_time = time.TimeOfDay { hour: 6, minute: 0, second: 0, ms: 0 }

// It's always on a later date than `now` is, so that no date gets two digests.
pub fn next_digest_time(clocks: zone.Zone, now: Moment) -> Moment {
  tomorrow = clocks.to_local(now).date.plus_days(1) else panic("it's before the year 9999")
  match clocks.to_moment(zone.LocalTime { date: tomorrow, time: digest_time }) {
    :unique(moment) | :ambiguous(moment, _) | :skipped(_, moment) => moment
  }
}

data NewPlant is Json { id: PlantId, name: Label, time_zone: Text = "UTC" }

fn add_plant(admin: Admin, edit tx: Tx, new: NewPlant) -> Created<Plant> {
  clocks = error.check_field("time_zone", tzdata.load(new.time_zone), "must be an IANA time zone")
  added = tx.execute_one<Plant>("""
    insert into {access.plants_for_admin(admin)} (id, name, time_zone, digest_due_at)
    values ({new.id}, {new.name}, {new.time_zone}, {next_digest_time(clocks, Clock.now())})
    on conflict (id) do nothing returning *
    """)

  Created(added else fail error.conflict("A plant already has that id.", code: "id_taken"))
}

// Another plant gets 404, as if it didn't exist.
pub fn find(viewer: Viewer, edit tx: Tx, id: Id<Plants>) -> Plant {
  error.found(tx.find<Plant>(access.visible_plants(viewer), id))
}

fn list_plants(viewer: Viewer, edit tx: Tx, paging: owned.Wanted<100>) -> Page<Plant> {
  tx.page<Plant>(access.visible_plants(viewer), "id", paging.page())
}
