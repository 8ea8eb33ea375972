# Phosphate Control Records

An HTTP service on Postgres that stores boiler water tests for many plants. It flags each sample whose sodium-to-phosphate ratio or pH is outside the band for its drum pressure, answers filtered and sorted queries, and mails each plant's chemists the previous day's flagged samples.

**The bands are stand-ins,** since SPEC.md gives none. Have a chemist confirm or replace `brackets` in src/chemistry.stet before real use. A change also needs a migration that replaces the rule `band_matches_pressure` in src/database.stet. NOTES.md has the other rules and limits.

| Drum pressure, kPa gauge | Na:PO4 molar ratio | pH |
|-|-|-|
| under 6,000 | 2.20 to 3.00 | 9.00 to 10.50 |
| 6,000 to 9,999 | 2.30 to 2.90 | 9.10 to 10.20 |
| 10,000 to 13,999 | 2.30 to 2.80 | 9.10 to 9.90 |
| 14,000 to 17,999 | 2.40 to 2.70 | 9.10 to 9.70 |
| 18,000 and over | 2.40 to 2.60 | 9.20 to 9.50 |

The ratio is (sodium / 22.990) / (phosphate / 94.971), with phosphate measured as PO4.

## Running it

Postgres 14 or later has to be installed. This builds the server, and runs it on a development database, with mail printed to the log:

    export ADMIN_TOKEN=$(openssl rand -hex 16) SMTP=log MAIL_FROM=records@example.com
    stet build
    kit/bin/with-database tmp/main &

| Setting | |
|-|-|
| `ADMIN_TOKEN` | The admin's bearer token, of at least 16 bytes |
| `DATABASE_URL` | The database, which several copies may share. The server creates its tables |
| `SMTP`, `SMTP_LOGIN` | A TLS mail relay as `host:port`, and if it needs one, a login as `user:password@host` |
| `MAIL_FROM` | The address that mail comes from |
| `HOST`, `PORT`, `HOSTS` | Where it listens, which is 127.0.0.1:8080 by default, and the names that it answers to |

Add a plant and its chemist, enter a sample, and look for upsets:

    as() { curl -sS -H "Authorization: Bearer $1" "127.0.0.1:8080$2" "${@:3}"; echo; }
    as $ADMIN_TOKEN /plants --json '{"id":"north","name":"North Station","time_zone":"America/Chicago"}'
    as $ADMIN_TOKEN /accounts --json '{"role":"chemist","name":"Ann","plant":"north","email":"ann@example.com"}'
    ANN=$(as $ADMIN_TOKEN /accounts/2/token -X POST | cut -d'"' -f4)

    as $ANN /samples --json '{"boiler":"B1","taken_at":"2026-03-01T08:00:00-06:00",
      "sodium_ug_l":3600,"phosphate_ug_l":5000,"ph":9.4,"pressure_kpa":12000}'
    as $ANN /samples -G -d sort=boiler,-date --data-urlencode 'filter=out_of_band and date >= 2026-03-01'
    as $ANN /searches --json '{"name":"B1 upsets","filter":"out_of_band and boiler = \"B1\""}'
    as $ANN /searches/1/count

## The API

| Route | Who | |
|-|-|-|
| `POST /plants` | admin | `id`, `name`, and a `time_zone`, which is UTC by default |
| `POST /accounts` | admin | `name`, and a `role` of `corporate` or `chemist`. A chemist has a `plant` and an `email` |
| `GET /accounts`, `DELETE /accounts/:id` | admin | |
| `POST /accounts/:id/token` | admin | A new token, which ends the last one |
| `POST /samples` | chemist | Adds a sample to their plant. Send an `idempotency-key` header to make a retry safe |
| `GET /samples`, `GET /samples/count` | any account | These take `filter`, `sort`, `limit` and `after` |
| `GET /samples/:id`, `GET /plants`, `GET /bands` | any account | |
| `POST /searches`, `GET /searches`, `DELETE /searches/:id` | any account | Their own saved searches, each with a `name`, a `filter` and an optional `sort` |
| `GET /searches/:id/samples`, `GET /searches/:id/count` | its owner | Runs a saved search. These take `limit` and `after` |
| `GET /healthz` | anyone | |

A chemist sees their own plant. Corporate staff and the admin see every plant. A list has `items` and, unless it's the last page, a `next` to send back as `after`. `limit` makes a page shorter. A search with any other parameter gets a 400 that names it. A count ignores `sort`, `limit` and `after` where it takes them, so it can be given a list's query. Searches take turns, and one that has waited 20 seconds gets 429.

A filter has `=`, `!=`, `<`, `<=`, `>`, `>=`, `in (…)`, `contains`, `and`, `or`, `not` and parentheses, as in `plant = "north" and (ph < 9 or ratio_level = "high")`. A sort order is a list of fields, with a minus for descending, and is `-taken_at` by default. Both can use these fields:

- `id`, `plant`, `boiler`, `taken_at`, `date` (at the plant) and `entered_by`
- `sodium_ug_l`, `phosphate_ug_l`, `ph` and `pressure_kpa`
- `ratio_min`, `ratio_max`, `ph_min` and `ph_max`, which are the sample's band
- `out_of_band`, and `ratio_level` and `ph_level`, which are `low`, `within` or `high`. With no phosphate, `ratio_level` is `undefined` and `ratio` is null

A boiler's name matches only as it was typed, including its case and how its accents were typed. So `é` as one character doesn't match `e` followed by a separate accent, though they look alike.

A level can only be compared by `=`, `!=` or `in`, with its own values in lower case. Any other comparison gets a 400 that lists them.

A sample's `ratio` is rounded for display, so it can't be filtered or sorted by. One that's shown as 2.800 can be `high` for a limit of 2.80.

The mail goes out at 06:00 by the plant's clocks, if there's anything to report. If the relay takes no chemist's copy, it goes out again each morning, to the plant's chemists at the time.

## What's proved, and what's tested

### Proved

Of judging (src/chemistry.stet), for every reading that the service accepts:

- It's flagged exactly when its exact ratio or its pH is outside its band, or it has no phosphate. Its levels say which way.
- Its band is that of the bracket that its pressure is in, and on a boundary it's the higher bracket's. Every pressure has a bracket.
- More pressure never widens the band, and water that's flagged at one pressure is flagged at every higher one.
- A ratio over 3, or a pH of 7 or less, is always flagged.
- The ratio that's shown is the nearest thousandth, with a half rounded up.
- Judging never overflows or panics.

Of storing and showing a sample (src/samples.stet):

- The record that's handed to the database has the boiler, time and reading that were entered, the band, levels and flag that judging gives them, and the chemist's own plant and account. Its `date` is only tested.
- Turning a record into a reply keeps its values, band, levels and flag, and doesn't judge it again. That each route and the mail show the stored record is only tested.

Of keeping plants apart (src/access.stet, src/queries.stet and src/digests.stet):

- A chemist is let in to just the plant of the account that was read for them, and anyone else to every plant.
- A chemist's filters, pages and counts start from the rows of `samples_at` for that plant.
- A mail goes to one address, which was read from the database. Its chemist and its samples are asked of the same plant.

Of sending a chemist's copy of the mail (src/digests.stet):

- It's reported as taken just when the relay took it, and as refused just when the relay refused it. Saving that, and offering the mail again, are only tested.

**The proofs stop at SQL and at JSON.** They know which function supplied a statement's rows, but not what the statement does. So they don't show that `samples_at` picks out one plant, that a token finds the right account, or that a record is written and read back unchanged. Nor do they show that a valid request is accepted. The proofs about requests and mail are of the functions that are there today, so a new function in src/access.stet could hand out any rows.

### Checked at run time

The database refuses a write, from any route, job or other program, unless these hold (src/database.stet):

- A sample's flag and both of its levels agree with its stored reading and band.
- A new sample's band is the one for its pressure.
- A sample was entered by a chemist of its own plant.
- A sample is never changed or deleted, apart from being put in a digest once. Whoever owns the tables can still truncate them or drop a rule.
- No two samples have the same request hash. The server makes that from the chemist, the idempotency key and the values, which is only tested. Samples that an earlier build stored have none.

On every call, the server checks that each sample that it shows to a chemist, or counts for one, is of their plant. If one isn't, the request fails. It's proved that those checks let no other plant's sample into a page, a count or a single sample's reply, provided that the database reports each row's plant truly.

### Only tested

- That a chemist can't tell whether another plant has entered samples, by an id, a count, a cursor or a refusal. One test plays a scene with and without those samples, and compares every reply. Another tries every route on another plant's data. Neither looks at how long a reply takes. The ids of accounts and of saved searches are each one series, so their gaps do show how many of those were added.
- That valid samples are accepted and read back as they were entered, and that one keeps its band and flag once the brackets differ.
- That the database's copy of the brackets is the same as the code's, and that each of its rules refuses a bad write.
- That slow searches don't hold up new samples, and that one account's don't hold up another's. It's proved only that each page or count waits for a turn.
- That a search with an unknown parameter or level is refused.
- Sign-in, filters, sorting, paging, the totals that counts give, saved searches and retries.
- The daily mail: which samples it has, whom it reaches and when, including through crashes, outages, refusals and a change of chemists. One test compares it with a model, on generated runs of days. It's tested against a fake relay, and not a real one.
