# Reviews

## 2027-01-08, at 5688d0d
**No bug was found.** The cases that are left for the owner are below.

### What was tried, on the built server
- 40 drawn studies of 600 steps each, with lookalikes, changed bands, deaths, withdrawals, 20-year gaps
  and a kill halfway. Refusals, candidates, filtered pages, histories and 1,554 seasons' results (801
  with a range) all matched a model that was written from README.md, in exact fractions.
- Odd season names, account names, dates, bands, fields and queries. Strangers, the wrong role, retries
  after a withdrawal or a demotion, `DEMOTE`, and 16 callers with one capture's day or one retry key.
- 40 seasons, 20,000 birds and 470,000 sightings. Each read took at most 0.4 s, in 125 MB. While 24
  callers posted, `/estimates` took at most 0.8 s, and nothing was refused.
- A second server on the same data, data behind a link, each file cut short, emptied or removed, and
  the folder replaced while in use.
- Simulated islands, with unreadable bands, reused combinations, or only 150 birds. The mean population
  was within 4% of the truth, and the range held it in at least 96% of seasons.

### For the owner to decide
Each follows the rules as they're written, but could mislead or hurt someone. The worst is first. In
the examples, seasons run from January 1 to April 30, and the minimum is 10.

1. **Sightings do bias `population` if some banded birds can't be told apart by sight.** Ten islands
   had 1,000 birds each for 12 seasons, with 70% surviving and 20% caught. Half of the new birds got
   only a metal band, so their sightings were all ambiguous. With 90% of banded birds sighted each
   season, the mean `population` was 823, survival was 0.64, and the range held the truth in 53 of 100
   seasons, all `estimated`. With no sightings, those were 1,040, 0.72 and 96. With sightings and a
   combination for every bird, they were 1,010, 0.70 and 96. README.md said "Sightings don't bias it",
   and now gives the condition. Should a result warn of this, or leave such birds out?
2. **The whole range can lie below the birds that the records show were alive.** Band birds 1 to 100 in
   2020, catch 1 to 20 in 2021, and catch 1 to 10 in 2022. Record that 21 to 60 died on 2022-02-01, and
   catch 61 to 100 on 2021-08-01, between seasons. All 100 were alive in the 2021 season, but it's
   `estimated`, with `population` 20, a range of 20 to 20, and survival 0.2. Should deaths and records
   from between seasons raise the floor, as `missed` does? V is 0 whenever P is c, so such a range
   also looks certain.
3. **A stolen password can take an account for good, even after `DEMOTE`.** After `DEMOTE=peter`, the
   thief logs in and calls `POST /password`. Peter's own password then gets 401, and nobody can reset
   it. README.md says to wait "until its owner has changed the password", but no route tells a
   coordinator who changed it, or whether anyone did. Is a new name the only safe advice?
4. **A death from capture is easily left out, without warning.** Take case 4 of the range's ticket, with
   2021's captures on April 30. If the 20 marked deaths are dated that day, `population` is 200. If
   they're dated the next morning, or are sent again with only their `date`, it's 240.
5. **A lost band can credit a sighting to another bird.** A wears red, blue, metal, green, and B wears
   bare, blue, metal, green. Once A loses its red band, its sightings are credited to B, until A is
   caught again. README.md warns only that A goes uncredited.
6. **A mistyped year can change other birds' histories.** A is banded and sighted in 2020, and then
   dies. B gets its combination in 2022. A recapture of B that's dated 0023 gets 201, and A's sighting
   becomes ambiguous. Should a date long before the first season be refused?
7. **The 20-year limit overrides a recorded death.** A is banded in 2000 and dies in 2022, and B gets
   its combination in 2020. A sighting in 2021 is credited to B, though A was alive. Few finches, if
   any, live so long.
8. **The store can start without acknowledged records, if its files are tampered with.** After a kill,
   with state.1 cut in half, it served 72 of 200 birds, and logged only a torn line. (After a clean
   stop, it refuses to start on such damage.) With the folder swapped for a copy while it ran, a
   capture got 201, and wasn't there after a restart. Both are the library's ways, but README.md says
   nothing of backups, or of stopping the service before restoring one.
