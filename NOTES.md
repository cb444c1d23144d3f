# Notes

## Open questions
None.

## Rules that must always hold
1. The labeled changes add up to the change that my scale measured, to the gram.
2. Adding or removing a box never counts as nectar, even if I forget to note it. That means any jump of 200 g between readings, and any change while I've noted a harvest, or a box going on or off.
3. A drop during an inspection that I noted is never announced as a swarm.
4. When a swarm's weight leaves by day and stays away, and nothing else explains it, I'm told, unless it's brisk and starts before 10:00.
5. Each note that I saved stays until I remove that very note, even if another is just like it, and my scales' files are never changed.
6. From day to day, only a count, the stores or a noted feeding raises a hive's food. A noted box's weight is never food.
7. In each row of the yard view, stores plus feed, less honey taken, plus other is the measured change, and no gram counts in two visits.
8. I'm told of every hungry hive, even when no scale is working, and that never hides a swarm notice.
9. A saved table's figures are the yard view's, to the gram.
10. I'm only told "Saved" if the whole table was saved, and a failed save never leaves half a table.
11. A wobble never changes my stores or my food, and raises no notice.

## Other rules
README.md gives the files' formats, the opening day, hunger and the table's names, and says what a step, a jump and a wobble are. These are the rest.

### Days and stores
- A day runs from local midnight to midnight, and a week from Monday to Sunday. A change between readings belongs to the day on which it ends, but a count at 00:00 to the day that it starts.
- `t` goes to the opening day. If no day up to today has readings or a count, that's the first with readings, or else today. → and `]` go on as far as today, or to the last reading if a scale's clock has run ahead.
- Stores are the departure, the return, the drying and the quiet hours together. If a day's readings stop before 22:00, the weight that has left and not yet returned counts as bees that are out, and not as lost stores.
- The foragers have left by the bottom of the largest fall that starts from 04:00 to 10:00 and ends by 18:00. The return is the largest rise from then, or else from 04:00, until 22:00. Each has to be 50 g or more. The departure starts where the curve bends down before the return, and not before that fall. The rest is quiet hours from 08:00 to 18:00, and otherwise overnight drying.
- All that happens during a listed step or during noted handling takes that label, including what the bees bring in those minutes.
- After a listed drop with no jump that came and went, was too small for a swarm or was the whole yard's, the bees may drift home. The next hour's slow gain takes the drop's label, up to what was lost, leaving out feeding, rain and as much as the hive gained in the hour before.
- A change across more than 30 minutes without a reading is "Scale silent", and is neither nectar nor a swarm. A scale that has been silent that long is named on the screen.

### Wobbles
- A hive's *usual weight* at a time is the average of the middle third, by weight, of the readings within three minutes of it.
- A *swing* is a move of 200 g within five minutes, or between two readings, with no shorter one inside it. It *swings back* if the scale also moves the other way at 50 g a minute within six minutes of it, and the usual weights three minutes before and after it differ by under 150 g. That's either as they stand, or after allowing for the hive's pace in the seven minutes beyond each. So the newest reading counts as it stands.
- Readings within two minutes of a wobble count as the usual weight, except those in a swing of one or two changes that isn't a wobble. If that would shrink a jump to under 200 g, the jump counts as no change at all. So rule 2 outranks rule 11.
- A wobble isn't listed, and what it leaves over calls for no recount. The chart of the weight on the scale does show it.

### Steps
- Steps up to two minutes apart are one, and so are those that move 200 g together within the same five minutes.
- Steps down of under 700 g, and slower falls that keep up over 25 g a minute, are joined into one step if they come to 700 g. A lull of over 15 minutes ends that, and so does any other step.
- A step within ten minutes of a noted inspection, box, harvest or feeding is the keeper's. A remark or a count explains nothing.
- Otherwise a rise with no jump is rain if it was raining, up to 500 g a millimeter and 3 kg in all. Rain never explains a drop.
- Otherwise a step is the whole yard's if more than half of the other working scales stepped the same way within five minutes, by half to twice as much, with no handling noted for them. A neighbor's brisk drop doesn't count for a drop that isn't brisk.
- Other steps that cancel within three hours "came and went". So did a step of which less than half is left after 30 minutes. That leaves out later steps that are explained, or that go back over 500 g further than it went. After a drop it also leaves out slow gains during noted feeding, and otherwise as much as the rain could weigh and as the hive gained in the 30 minutes before.
- A remaining drop of a swarm's weight, in swarming hours, is watched for 30 minutes after it ends, and is then announced.
- A step is *brisk* if it starts from 04:00 until 22:00, and is slow enough for foragers. It's then the bees' own, unless the rules above make it the keeper's, rain or one that came and went, or it starts from 10:00 on and they make it a possible swarm or one to watch. It isn't listed, and it's labeled as a slow change is, so it may be bees drifting home, or water. Other steps are judged with it counted as a step.
- A swarm notice stays, however old, until it's explained, the weight steps back, or it's marked as seen. Marking it writes a `notice_seen` note, and removing that note brings it back. A hunger notice can't be marked as seen.

### Honey and feed
- A hive's handling notes that are at most 20 minutes apart make one *visit*, whose weight is the sum of its "Your handling" changes. A note for the whole yard is part of a visit to each hive.
- Leaving its inspections aside, a visit with only harvests gives *honey taken*: the weight lost, less their empty weights, and never under 0. One with only feedings gives *feed*: the weight gained, which may be negative. One with a harvest or a feeding and any other kind is *mixed*, and gives neither.
- Each dates from the start of the visit's first harvest or feeding, even if its weight moves on another day. "Other" makes up the difference, and also has the bees that are still out.
- A change that two visits could claim goes to one that's mixed or has a box, or else to a harvest, or else to a feeding. Between two of a kind, it goes to the earlier.

### Food
- A count stands from its own day, with or without readings. Of counts in the same minute, the lowest stands.
- Food that shows as 0 may be under it, and later gains have to make up the shortfall first.
- It's marked "recount" if the count is from a day before the log began or the log is empty, if a mixed visit is dated after it, or if other changes that end after it come to a loss of 1,000 g or more on any one day. That means changes outside the stores, rain, rain drying off, and the visits for honey or feed. Bees that are out aren't such a loss.
- It *lasts* the food divided by the average daily loss of stores over the seven days before, rounded down to whole days. That's blank unless all seven have readings, and together they lost.

### Rain
- A line of rain.csv covers at most the hour before it. Lines in the same minute are added up.
- Slow gains in the rain are water, up to the same limits as a step. The next losses within 24 hours are that water drying off, until they make it up. The day's largest rise from 04:00 to 22:00 is left out of that, even if it's dew. A step with no jump that's unexplained or the whole yard's counts toward it.

### Saving the table
- The table is for the day that was shown at `w`, with the readings and notes as they are at Enter. It's CSV in UTF-8.
- A name may use `.`, `..` and links on its way, but can't start with `/`. The records are refused by where they lead: a name that one links to is refused too, and so is a missing folder on its way. That holds whether or not the file exists, and in capitals too, since some disks ignore them.
- A hive's name that a spreadsheet would run as a formula is saved with a `'` before the sign.

### Logs
- A bad line in a scale's or the gauge's log is skipped, with a warning. A last line with no line ending is left until it's finished.
- A scale's readings are sorted by time, and only the first of each minute is kept.
- In the hour that comes twice, a log's time with no offset is in the first of them until the log's times step back. So an hourly gauge's two lines for that hour both go to the first.
- While the screen is open, a hive whose log has gone stays as it was last read, with its notices, and a warning names it until the log is back. But if a new log starts with all of its readings, it was only renamed, and the hive takes the new name.
- While hives/ can't be found, as when the disk is unmounted, the screen warns, keeps all that it last read, starts no new notes.csv and saves no table.

### Notes
- A bad row in notes.csv stops the program from starting. One that's already running warns, keeps its older notes, and saves none until the row is mended.
- Hive names are matched exactly, apart from spaces around them. A note for a hive with no scale gets a warning, and a count for one is left out of the opening day.
- Removing a note takes away the row that was chosen, or the last of those just like it if there are now fewer.
- Trying a failed save again doesn't make its change twice, if notes.csv is just as that save would have left it, even if another screen made it so.
- If another screen stalls as it saves, this one waits five seconds, and then says that the note wasn't saved.
- A weight in a note is 0 to 200, in digits with at most one decimal after a point, and then `kg`, in either case and with or without a space. A count with no valid weight is refused, and so is a harvest whose text starts with `box` and a number of `kg` that isn't valid.
- A typed note is for the day shown, and its times can't run past midnight.
