import sql
import server/scenarios { becomes_true, checkpoint, last_as_reply, move_clock, wait }
import ./scenes { count_of, post_sample, queue_old_copy, sample_h, with_upgrade_from }

with scenarios

// These rows, and the reply and each `next` below, are as that build wrote them. Ann entered B1's
// first sample with the key "k", and the relay deferred her copy of its mail.
const left_before_tidying: sql.Sql = """
  insert into sample (
    plant, boiler, entered_by, phosphate_ug_l, ph, pressure_kpa, ratio_min, ratio_max, ph_min,
    ph_max, ph_level, id, taken_at, date, sodium_ug_l, ratio_level, out_of_band, digest_date,
    request_hash)
  values
    ('north', 'B1', 2, 5000, 9.40, 12000, 2.30, 2.80, 9.10, 9.90, 'within',
      1799355029929398, '2026-03-01T08:00:00Z', '2026-03-01', 3600, 'high', true, '2027-01-06',
      decode('181239f5cc85174c3420c12c2e5334687160a5807133aa6eb1740d381da62e1d', 'hex')),
    ('north', 'B1', 2, 5000, 9.40, 12000, 2.30, 2.80, 9.10, 9.90, 'within',
      1799355029940984, '2026-03-02T08:00:00Z', '2026-03-02', 3100, 'within', false, null, null);
  insert into search (account_id, name, filter, sort) values (2, 'Upsets', 'out_of_band', '-ratio');
  insert into digest (plant, date, recipients) values ('north', '2027-01-06', array[2])
  """

test "a retry, a saved search, a `next` and a waiting copy of a mail all outlast an upgrade" {
  with_upgrade_from(:before_tidying, left_before_tidying, ann => {
    reply = `{"id":1799355029929398,"plant":"north","boiler":"B1",`
      + `"taken_at":"2026-03-01T08:00:00.000Z","date":"2026-03-01","entered_by":2,`
      + `"sodium_ug_l":3600,"phosphate_ug_l":5000,"ph":9.40,"pressure_kpa":12000,"ratio":2.974,`
      + `"band_table":0,"ratio_min":2.30,"ratio_max":2.80,"ph_min":9.10,"ph_max":9.90,`
      + `"ratio_level":"high","ph_level":"within","out_of_band":true}`
    retry = post_sample(ann.with_header("idempotency-key", "k"), sample_h("2026-03-01T08:00:00Z"))
    expect retry.status() == 201 and retry.body == reply and count_of(ann, "") == 2

    for path in [
      "/searches/1/samples",
      "/samples?after=aab63fa48ee7cb12g3x4h6u87GLB2PNWMjAyNi0wMy0wMiAwODowMDowMCswMMHY81AxNzk5MzU1MDI5OTQwOTg0GwSgTHQA",
      "/samples?sort=ratio,-boiler&after=93c8fa32aecc2544g3x4h6u87GPB2PNUMi41NjEyMDEzOTE5MDk1MjU4ODDB2PNCQjHB2PNQMTc5OTM1NTAyOTk0MDk4NBunopvyAA",
    ] {
      expect ann.get(path).json_at("items") == "[{reply}]"
    }

    since = checkpoint()
    queue_old_copy(2, "2027-01-06")
    expect becomes_true(2m, () => since.outgoing_calls("MAIL ann@example.com").size == 1)
    expect last_as_reply(since.outgoing_calls("MAIL")).body.contains("Sample 1799355029929398,")
    move_clock(24h)
    wait(5s)
    expect since.outgoing_calls("MAIL").size == 1
  })
}
