# Notes

## Open questions
- If a scale starts a new log after its old one is moved away, the log counts as back. The older readings and their notices then go, with no warning. Do your scales do that, and should it warn?
- If the whole yard's foragers leave briskly and come home too quickly to be brisk, only their leaving is the bees' own. The return is the whole yard's, so the stores are too low by their weight. Is that part of the price that you accept?

## Rules that must always hold
1. The labeled changes add up to the change that my scale measured, to the gram.
2. Adding or removing a box never counts as nectar, even if I forget to note it. That means any jump of 200 g between readings, and any change while I've noted a box going on or off.
3. A drop during an inspection that I noted is never announced as a swarm.
4. When a swarm's weight leaves by day and stays away, and nothing else explains it, I'm told, unless it's brisk and starts before 10:00.
5. A note that I saved is never lost, and my scales' files are never changed.

## Other rules

### Days and stores
- A day runs from local midnight to midnight, and a week from Monday to Sunday. A change belongs to the day on which it ends.
- Stores are the departure, the return, the drying and the quiet hours together. Feeding doesn't add to them, and a harvest or a swarm doesn't take from them.
- If a day's readings stop before 22:00, the weight that has left and not yet returned counts as bees that are out, and not as lost stores.
- The return is the largest rise between 04:00 and 22:00, if it's 50 g or more. The departure starts where the curve bends down before it. The rest is quiet hours from 08:00 to 18:00, and otherwise overnight drying.
- All that happens during a listed step or during noted handling takes that label, including what the bees bring in those minutes.
- After a listed drop with no jump of 200 g that came and went, was too small for a swarm or was the whole yard's, the bees may drift home. The next hour's slow gain takes the drop's label, up to what was lost, leaving out feeding, rain and as much as the hive gained in the hour before.
- A change across more than 30 minutes without a reading is "Scale silent", and is neither nectar nor a swarm. A scale that has been silent that long is named on the screen.

### Steps
- A step is 200 g or more within five minutes, or between two readings. Steps up to two minutes apart are one, and so are those that move 200 g together within the same five minutes.
- Steps down of under 700 g, and slower falls that keep up over 25 g a minute, are joined into one step if they come to 700 g. A lull of over 15 minutes ends that, and so does any other step.
- A step within ten minutes of a noted inspection, box or feeding is the keeper's. A remark explains nothing.
- Otherwise a rise is rain if it was raining, up to 500 g a millimeter and 3 kg in all, unless it jumps by 200 g between two readings.
- Otherwise a step is the whole yard's if more than half of the other working scales stepped the same way within five minutes, by half to twice as much, with no handling noted for them. A neighbor's brisk drop doesn't count for a drop that isn't brisk.
- Other steps that cancel within three hours "came and went". So did a step of which less than half is left after 30 minutes. That leaves out later steps that are explained, or that go back over 500 g further than it went. After a drop it also leaves out slow gains during noted feeding, and otherwise as much as the rain could weigh and as the hive gained in the 30 minutes before.
- A remaining drop of 700 g to 6 kg that starts from 08:00 until 19:00 is a possible swarm, and is announced 30 minutes after it ends.
- A step is *brisk* if it starts from 04:00 until 22:00, and its own readings move by under 400 g within any five minutes, and by under 150 g from one to the next.
- A brisk step is the bees' own, unless the rules above make it the keeper's, rain or one that came and went, or it starts from 10:00 on and they make it a possible swarm or one to watch. It isn't listed, and it's labeled as a slow change is, so it may be bees drifting home, or water. It's still a step when other steps are judged.
- A notice stays, however old, until it's explained, the weight steps back, or it's marked as seen. Marking it writes a `notice_seen` note, and removing that note brings it back.

### Rain
- A line of rain.csv covers at most the hour before it. Lines in the same minute are added up.
- Slow gains in the rain are water too, up to the same limits. The next losses within 24 hours are that water drying off, until they make it up. A step that's unexplained or the whole yard's counts toward that too, unless it has a jump of 200 g.

### Files
- A bad line in a scale's or the gauge's log is skipped, with a warning. A last line with no line ending is left until it's finished.
- A scale's readings are sorted by time, and only the first of each minute is kept.
- In the hour that comes twice, a log's time with no offset is in the first of them until the log's times step back. So an hourly gauge's two lines for that hour both go to the first.
- A bad row in notes.csv stops the program from starting. One that's already running warns, keeps its older notes, and saves none until the row is mended.
- While hives/ can't be found, as when the disk is unmounted, the screen warns, keeps all that it last read, and starts no new notes.csv.
- A log that's only renamed hasn't gone, and its hive takes the new name. That's a new log that starts with all the readings of one that's no longer there.
- A change to the notes is refused if the file wouldn't read back with just that change.
- Hive names are matched exactly, apart from spaces around them. A note for a hive with no scale gets a warning.
- Times that are typed for a note can't run past midnight.
