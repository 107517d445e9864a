# Notes

## Open questions for the owner
None.

## Rules that must always hold
1. A bird counts once per season, however often it's seen.
2. A sighting that fits several birds is credited to none of them. One that fits just one bird is
   credited to that bird.
3. No bird is seen before it was banded, or after it died.
4. A season with too few resightings says so, and gives only its counts.
5. The estimates are Jolly-Seber's, and neither population is ever less than the birds that were seen
   in its season, or in seasons on both sides of it (`seen` plus `missed`).
6. The results depend on what was recorded, and not on the order in which it was posted.
7. A record that was acknowledged is never lost, and only someone with the right role changes it.
   A change to one record leaves the others alone.
8. A death that capture didn't cause changes the counts and estimates only by changing which
   sightings are credited.
9. A season says `estimated` exactly when it gives all three estimates.
10. Once someone is demoted by `DEMOTE` or changes their password, none of their earlier tokens works,
    even after a restart.

## Other rules
- A season is a range of days, and no day is in two.
- A record from a day outside every season is kept, and counts in none. A bird banded then is still a
  candidate for sightings, and counts as new in the first season that it's seen.
- A capture, sighting or death can't be dated after today in UTC. There's no earliest date, so a
  recapture that's mistyped as year 0020 is its bird's banding until it's withdrawn.
- A bird's id has 1 to 32 capital letters, digits and hyphens. Its earliest capture is its banding.
- Birds don't lose bands or get new ones, so a recapture with other bands is refused.
- A second capture of a bird on one day adds nothing.
- A bird stays until its captures and its death have all been withdrawn. While it has only a death, its
  `bands` are null, it fits no sighting, and its next capture may name any bands.
- A second report of a bird's death replaces both its date and its `from_capture` mark, so a report
  with only a date clears the mark. Deaths that were stored before there were marks are unmarked.
- A mark is the bander's word: it needs no capture on that day, and stays if a capture is withdrawn.
- Two birds may wear one combination. The capture's reply lists the others in `same_bands_as`, and
  while both could be alive, even a full sighting is credited to neither.
- A capture or a sighting has to name at least one band. Up to three places may be unreadable.
- A sighting that fits no bird is kept, since its bird's capture may be posted later.
- A bird can be seen on the day that it's banded and on the day that it dies. Being found dead isn't
  being seen. Of a death and a later capture, whichever is posted second is refused.
- Estimates for past seasons change as missed birds reappear.
- `DEMOTE` takes one name, in any case. If `COORDINATOR_NAME` is the same, they end up a visitor.
- `POST /password` gives 403 for a wrong old password, and 400 for a new one that `/join` would refuse,
  or if both are so. Neither changes anything. After five wrong tries, further ones wait or get 429.
- Nobody's posts are limited, since a coordinator chooses the team. Strangers can make 600 accounts an
  hour from each address.
- A name that someone joins under can't have an @, since the service can't confirm an address.
