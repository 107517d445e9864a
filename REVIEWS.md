# Reviews

## 2027-01-08, at 5688d0d
**No bug was found.** The cases that are left for the owner are below.

### What was tried, on the built server
- 40 drawn studies of 600 steps each, with lookalikes, changed bands, deaths, withdrawals, 20-year gaps
  and a kill halfway. Refusals, candidates, filtered pages, histories and 1,554 seasons' results (801
  with a range) all matched a model that was written from README.md, in exact fractions.
- Odd season names, account names, dates, bands, fields and queries. Strangers, the wrong role, retries
  after a withdrawal or a demotion, `DEMOTE`, and 16 callers with one capture's day or one retry key.
- 40 seasons, 20,000 birds and 470,000 sightings. Each read took at most 0.4 s, in 125 MB. While 24
  callers posted, `/estimates` took at most 0.8 s, and nothing was refused.
- A second server on the same data, data behind a link, each file cut short, emptied or removed, and
  the folder replaced while in use.
- Simulated islands, with unreadable bands, reused combinations, or only 150 birds. The mean population
  was within 4% of the truth, and the range held it in at least 96% of seasons.

### For the owner to decide
Each follows the rules as they're written, but could mislead or hurt someone. The worst is first. In
the examples, seasons run from January 1 to April 30, and the minimum is 10.

1. **Sightings do bias `population` if some banded birds can't be told apart by sight.** Ten islands
   had 1,000 birds each for 12 seasons, with 70% surviving and 20% caught. Half of the new birds got
   only a metal band, so their sightings were all ambiguous. With 90% of banded birds sighted each
   season, the mean `population` was 823, survival was 0.64, and the range held the truth in 53 of 100
   seasons, all `estimated`. With no sightings, those were 1,040, 0.72 and 96. With sightings and a
   combination for every bird, they were 1,010, 0.70 and 96. README.md said "Sightings don't bias it",
   and now gives the condition. Should a result warn of this, or leave such birds out?
2. **The whole range can lie below the birds that the records show were alive.** Band birds 1 to 100 in
   2020, catch 1 to 20 in 2021, and catch 1 to 10 in 2022. Record that 21 to 60 died on 2022-02-01, and
   catch 61 to 100 on 2021-08-01, between seasons. All 100 were alive in the 2021 season, but it's
   `estimated`, with `population` 20, a range of 20 to 20, and survival 0.2. Should deaths and records
   from between seasons raise the floor, as `missed` does? V is 0 whenever P is c, so such a range
   also looks certain.
3. **A stolen password can take an account for good, even after `DEMOTE`.** After `DEMOTE=peter`, the
   thief logs in and calls `POST /password`. Peter's own password then gets 401, and nobody can reset
   it. README.md says to wait "until its owner has changed the password", but no route tells a
   coordinator who changed it, or whether anyone did. Is a new name the only safe advice?
4. **A death from capture is easily left out, without warning.** Take case 4 of the range's ticket, with
   2021's captures on April 30. If the 20 marked deaths are dated that day, `population` is 200. If
   they're dated the next morning, or are sent again with only their `date`, it's 240.
5. **A lost band can credit a sighting to another bird.** A wears red, blue, metal, green, and B wears
   bare, blue, metal, green. Once A loses its red band, its sightings are credited to B, until A is
   caught again. README.md warns only that A goes uncredited.
6. **A mistyped year can change other birds' histories.** A is banded and sighted in 2020, and then
   dies. B gets its combination in 2022. A recapture of B that's dated 0023 gets 201, and A's sighting
   becomes ambiguous. Should a date long before the first season be refused?
7. **The 20-year limit overrides a recorded death.** A is banded in 2000 and dies in 2022, and B gets
   its combination in 2020. A sighting in 2021 is credited to B, though A was alive. Few finches, if
   any, live so long.
8. **The store can start without acknowledged records, if its files are tampered with.** After a kill,
   with state.1 cut in half, it served 72 of 200 birds, and logged only a torn line. (After a clean
   stop, it refuses to start on such damage.) With the folder swapped for a copy while it ran, a
   capture got 201, and wasn't there after a restart. Both are the library's ways, but README.md says
   nothing of backups, or of stopping the service before restoring one.

## 2027-01-08, a second review, at 1b158f3
**No bug was found.** This one looked where the first didn't, and leaves six more cases for the owner.

### What was tried, on the built server
- Data from four earlier releases (f6dcbfd, 8ec6068, 39ce4ac and cafdec7), each after 1,500 drawn writes
  and then a stop or a kill. Birds, sightings, histories, seasons, roles and the bander's token carried
  over. Each accepted write, retried under its old key, got its first status and changed nothing.
- Paging through `/birds` and `/sightings`, with and without filters, while each page's last row was
  withdrawn. No row was skipped or repeated.
- Files that can't grow, and a full memory limit. The write got 507, no acknowledged capture was lost
  after a kill, and the refused one was saved once when it was retried.
- One retry key used by two people, and after a new login, password or role. Repeated JSON fields, two
  documents in one body, forms, odd settings, names with invisible characters, and logging in while a
  stranger guesses the password.
- 20,000 birds that were banded with metal alone (case 14), and 60 simulated islands on which sightings,
  misreadings or first-year survival varied (cases 9 and 13).

### For the owner to decide
The numbers go on from the first review's, and the worst is first. The islands had 1,000 birds for 12
seasons, with 70% surviving and 20% caught, and each figure is from ten of them.

9. **Sightings bias `population` even when every bird can be told apart, if some are seen more often.**
   Each bird had its own combination, and every sighting was read in full. Half of the birds had a 90%
   chance of being sighted each season, and half 10%, as when observers stay near camp. The net caught
   all alike. The mean `population` was 871, survival was 0.65, and the range held the truth in 65 of
   100 seasons, all `estimated`. With the same captures and no sightings, those were 999, 0.70 and 91.
   With 60% for every bird, they were 1,011, 0.70 and 98. The formulas are followed, but README.md's
   only condition is that birds are equally "easy to identify". Should it add that they must be equally
   likely to be seen, or should there be an estimate from captures alone?
10. **A mistyped id isn't noticed among birds that were banded with metal alone.** 101 and 102 get only
    metal in 2020. In 2021, 101 is released with red, blue, metal, green. In 2022, 102 is caught in metal
    and given other colors, but is typed as 101. That gets 201 with no `bands_changed`, since 101 once
    wore metal alone. Now 102's sightings are credited to 101, and 101's own from 2023 is `unmatched`.
    This is the ticket's rule, but that ticket also says "Mistyped ids must still be noticed", and names
    such chicks. Should a capture be compared only with the ones next to it by date?
11. **`DEMOTE` can leave the wrong person in charge.**
    - Coordinator `peter` makes a second account, `spare`, a coordinator. After `DEMOTE=peter`, `spare`
      promotes him again, and after `DEMOTE=spare`, he promotes it. `DEMOTE` takes one name, so both go
      only if they make no request between two starts. README.md doesn't say to keep callers out then.
    - A stranger can join as `pеter`, with a Cyrillic е, beside `peter`. They look alike in `GET /team`.
      If the lookalike is the coordinator, `DEMOTE=peter` reports success, and demotes the real Peter.
12. **Any bander can erase a bird, and nothing shows what was erased.** One bander replaced the death
    that someone else had recorded, and then withdrew it and the bird's only capture. The bird then got
    404. That's allowed, but the log has only the caller's id and the route, as in
    `DELETE /birds/:id/captures/:date`, with no bird, date or bands. So after a slip or a stolen
    password, only a backup shows what to put back. Should withdrawn records be kept?
13. **Small departures from the method's assumptions raise `population` by up to a tenth.** With five
    sightings a season of each bird that was sighted, and one band misread in 1% of them, it averaged
    1,074 when combinations were handed out in order, and 1,022 when they were drawn at random. With no
    misreading, but only 30% of birds surviving their first year, it averaged 1,105. In all three, the
    range still held the truth in at least 95% of seasons. README.md names misreading, but not age.
14. **Results slow down in a long study whose chicks wear only metal.** Each season, 500 chicks got
    metal alone, and colors when next caught, and there were 5,000 sightings, about half of metal alone.
    `/estimates` took 0.04 s after 20 seasons, 0.6 s after 30 and 3.2 s after 40, when one bird's
    history took 3.5 s. With 12 readers at once, it took up to 11 s. Nothing was refused, but a read's
    limit is 30 s. Also, a page of sightings that each had 1,500 candidates held only 18, even with
    `?limit=1000`. Its `next` was right, but README.md doesn't say that a short page may not be the last.
