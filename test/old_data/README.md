# Data that earlier releases wrote
Each folder is a server's data folder, less its padding. src/scenes/old_data.tests starts today's
server on each, and says what it holds. Today's program can't write these, so don't edit or remake them.

| Folder | Written by | Which was the last release | Added in |
|-|-|-|-|
| unmarked_deaths | 39ce4ac | before a death could be marked `from_capture` | 577089b |
| fixed_bands | cafdec7 | before a bird's bands could change | 297f6f0 |
| early_dates | df1c347 | before dates earlier than 1900 were refused | a573b8d |

The commits that added them name the release only in words, so the second column is worked out from the
history. For early_dates, the build may be as late as ed42646, which stores its data in the same way.
