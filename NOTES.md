# Notes

## Open questions
None.

## Rules that must always hold
1. The labeled changes add up to the change that my scale measured, to the gram.
2. Adding or removing a box never counts as nectar, even if I forget to note it. That means any jump of 200 g between readings, and any change while I've noted a harvest, or a box going on or off.
3. A drop during an inspection that I noted is never announced as a swarm.
4. When a swarm's weight leaves by day and stays away, and nothing else explains it, I'm told, unless it's brisk and starts before 10:00.
5. Each note that I saved stays until I remove that very note, even if another is just like it, and my scales' files are never changed.
6. From day to day, only a count, the stores or a noted feeding raises a hive's food. A noted box's weight is never food.
7. In each row of the yard view, stores plus feed, less honey taken, plus other is the measured change, and no gram counts in two visits.
8. I'm told of every hungry hive, even when no scale is working, and that never hides a swarm notice.
9. A saved table's figures are the yard view's, to the gram.
10. I'm only told "Saved" if the whole table was saved, and a failed save never leaves half a table.
11. A wobble never changes my stores or my food, and raises no notice.

## Other rules

### Days and stores
- A day runs from local midnight to midnight, and a week from Monday to Sunday. A change belongs to the day on which it ends.
- The screen opens on the yard's last day with readings or a count, up to today, and `t` goes there. A count for a hive with no scale is left out. If there's no such day, it's the first that has readings, or else today.
- → and `]` go on as far as today, or to the last reading if a scale's clock has run ahead.
- Stores are the departure, the return, the drying and the quiet hours together. Feeding doesn't add to them, and a harvest or a swarm doesn't take from them.
- If a day's readings stop before 22:00, the weight that has left and not yet returned counts as bees that are out, and not as lost stores.
- The foragers have left by the bottom of the largest fall that starts from 04:00 to 10:00 and ends by 18:00, if that's 50 g or more. The return is the largest rise from then, or else from 04:00, until 22:00, if it's 50 g or more. The departure starts where the curve bends down before it, and not before that fall. The rest is quiet hours from 08:00 to 18:00, and otherwise overnight drying.
- All that happens during a listed step or during noted handling takes that label, including what the bees bring in those minutes.
- After a listed drop with no jump of 200 g that came and went, was too small for a swarm or was the whole yard's, the bees may drift home. The next hour's slow gain takes the drop's label, up to what was lost, leaving out feeding, rain and as much as the hive gained in the hour before.
- A change across more than 30 minutes without a reading is "Scale silent", and is neither nectar nor a swarm. A scale that has been silent that long is named on the screen.

### Wobbles
- A hive's *usual weight* at a time is the average of the middle third, by weight, of the readings within three minutes of it.
- A *swing* is a move of 200 g within five minutes, or between two readings, with no shorter one inside it.
- A swing of under 700 g is a *wobble* if the scale also moves the other way at 50 g a minute within six minutes of it, and the usual weights three minutes before and after it differ by under 150 g. That's either as they stand, or after allowing for the hive's pace in the seven minutes beyond each.
- Readings within two minutes of a wobble count as the usual weight, except those in a swing of one or two changes that isn't a wobble. If that would shrink a jump of 200 g to less, the jump counts as no change at all. So rule 2 outranks rule 11.
- All the other rules go by those readings, so a wobble isn't a step and isn't listed. Only the measured change and the scale's curve are as the scale read them. If a day starts or ends in a wobble, the difference is "Unexplained", and calls for no recount.

### Steps
- A step is 200 g or more within five minutes, or between two readings. Steps up to two minutes apart are one, and so are those that move 200 g together within the same five minutes.
- Steps down of under 700 g, and slower falls that keep up over 25 g a minute, are joined into one step if they come to 700 g. A lull of over 15 minutes ends that, and so does any other step.
- A step within ten minutes of a noted inspection, box, harvest or feeding is the keeper's. A remark or a count explains nothing.
- Otherwise a rise is rain if it was raining, up to 500 g a millimeter and 3 kg in all, unless it jumps by 200 g between two readings.
- Otherwise a step is the whole yard's if more than half of the other working scales stepped the same way within five minutes, by half to twice as much, with no handling noted for them. A neighbor's brisk drop doesn't count for a drop that isn't brisk.
- Other steps that cancel within three hours "came and went". So did a step of which less than half is left after 30 minutes. That leaves out later steps that are explained, or that go back over 500 g further than it went. After a drop it also leaves out slow gains during noted feeding, and otherwise as much as the rain could weigh and as the hive gained in the 30 minutes before.
- A remaining drop of 700 g to 6 kg that starts from 08:00 until 19:00 is a possible swarm, and is announced 30 minutes after it ends.
- A step is *brisk* if it starts from 04:00 until 22:00, and its own readings move by under 400 g within any five minutes, and by under 150 g from one to the next.
- A brisk step is the bees' own, unless the rules above make it the keeper's, rain or one that came and went, or it starts from 10:00 on and they make it a possible swarm or one to watch. It isn't listed, and it's labeled as a slow change is, so it may be bees drifting home, or water. It's still a step when other steps are judged.
- A swarm notice stays, however old, until it's explained, the weight steps back, or it's marked as seen. Marking it writes a `notice_seen` note, and removing that note brings it back.

### Honey and feed
- A hive's handling notes that are at most 20 minutes apart make one *visit*, whose weight is the sum of its "Your handling" changes. A note for the whole yard is part of a visit to each hive.
- Leaving its inspections aside, a visit with only harvests gives *honey taken*: the weight lost, less their empty weights, and never under 0. One with only feedings gives *feed*: the weight gained, which may be negative. One with a harvest or a feeding and any other kind is *mixed*, and gives neither.
- Each dates from the start of the visit's first harvest or feeding, even if its weight moves on another day. "Other" makes up the difference, and also has the bees that are still out.
- A change that two visits could claim goes to one that's mixed or has a box, or else to a harvest, or else to a feeding. Between two of a kind, it goes to the earlier.

### Food
- A hive's *food* on a day is its latest count by that day's end, plus the stores of each day after the count's, plus feed and less honey dated after the count. Of counts in the same minute, the lowest stands. A count at 00:00 belongs to the day that it starts.
- Food under 0 shows as 0, but later gains have to make up the shortfall first.
- It's marked "recount" if the count is from a day before the log began or the log is empty, if a mixed visit is dated after it, or if other changes that end after it come to a loss of 1,000 g or more on any one day. That means changes outside the stores, rain, rain drying off, and the visits for honey or feed. Bees that are out aren't such a loss.
- It *lasts* the food divided by the average daily loss of stores over the seven days before, rounded down to whole days. That's blank unless all seven have readings, and together they lost.
- A hive is *hungry* if, on its latest day, its food is under 5,000 g or lasts under 14 days. Its latest day is the last with its readings or a count of it, up to today, so a count that's dated later waits for its day. The notice can't be marked as seen.

### Rain
- A line of rain.csv covers at most the hour before it. Lines in the same minute are added up.
- Slow gains in the rain are water too, up to the same limits. The next losses within 24 hours are that water drying off, until they make it up. The day's largest rise from 04:00 to 22:00 is left out of that, even if it's dew. A step that's unexplained or the whole yard's counts toward that too, unless it has a jump of 200 g.

### Saving the table
- The table is for the day that was shown at `w`, with the readings and notes as they are at Enter.
- A name may use `.`, `..` and links, so long as it never leaves the yard's folder. One that starts with `/` is refused.
- A name is refused if it leads to notes.csv, rain.csv, a scale's log or any other .csv directly in hives/. So is one that those lead to by links, or a missing folder on their way. That holds whether or not the file exists, and in capitals too, since some disks ignore them.
- A hive's name that a spreadsheet would run as a formula is saved with a `'` before the sign.

### Files
- A bad line in a scale's or the gauge's log is skipped, with a warning. A last line with no line ending is left until it's finished.
- A scale's readings are sorted by time, and only the first of each minute is kept.
- In the hour that comes twice, a log's time with no offset is in the first of them until the log's times step back. So an hourly gauge's two lines for that hour both go to the first.
- A bad row in notes.csv stops the program from starting. One that's already running warns, keeps its older notes, and saves none until the row is mended.
- While hives/ can't be found, as when the disk is unmounted, the screen warns, keeps all that it last read, starts no new notes.csv and saves no table.
- A log that's only renamed hasn't gone, and its hive takes the new name. That's a new log that starts with all the readings of one that's no longer there.
- Notes that are exactly alike are separate notes. Saving adds one, and removing takes away the row that was chosen, or the last of them if there are now fewer.
- Trying a failed save again doesn't make its change twice, if notes.csv is just as that save would have left it.
- A change to the notes is refused if the file wouldn't read back with just that change.
- Hive names are matched exactly, apart from spaces around them. A note for a hive with no scale gets a warning.
- A weight in a note is digits with at most one decimal after a point, and then `kg`, in either case and with or without a space. A harvest's text gives no empty weight unless it starts with `box`, a number and `kg`. If that number isn't a valid weight, the note is refused.
- Times that are typed for a note can't run past midnight.
