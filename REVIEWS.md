# Reviews

Five of these findings have been fixed: the first review's bugs 1 and 3 and its broken link, and the second's bugs 1 and 2. The owner has chosen to keep the rest as limits.

## 8 January 2027, of cfc50ec

I ran the built program on a terminal, and read its screens and saved tables. I tried:

- the edges of the swarm rules, and swarms beside boxes, inspections, rain, neighbors and silences
- the clocks changing in three zones, and New Year
- about 40 names for the table, with links, a pipe, and one yard inside another
- odd hive names, times and note texts, the same note twice, and two screens saving 40 notes at once
- logs and notes that were cut short, renamed or removed while the screen was open
- 8,000 random keys in four sizes of window, 30 hives, and two years of six noisy scales, which opened in 1 to 2.2 s

I saw no panic, and no swarm notice for a noted inspection. I didn't try a failing disk or a power cut.

Unless a case says otherwise, it has one hive, Ash, with a reading every minute from 00:00 on 11 May 2026 to 00:00 on the 14th. It starts at 60,000 g and is level apart from the changes given, which are spread evenly. There's no rain.

### Bugs, worst first

1. **Of two equal notes, one is lost without a word.** Take just the 11th, with a count of `22 kg` at 09:00. Two supers come off at 10:05, and Ash loses 24,000 g. For each, press `n` and `h`, and type `10:00-10:10` and `box 4 kg`.
   - Right: both notes are kept, or the box says that the second wasn't (rule 5). With both, the honey is 16,000 g and the food 6,000 g, as the program itself shows if the rows are written by hand.
   - Seen: the box closes as if it had saved, but notes.csv has one harvest. The honey is 20,000 g, the food is 2,000 g with no mark, and Ash is called hungry.
   - Also: write both rows by hand, choose one, and press `x` and `y` at "Remove this note?". One should stay. Both go, and the honey is 0.
2. **A silence by day puts the foragers' weight in the stores for good.** There's a count of `5.5 kg` at 09:00 on the 11th. On the 12th, 900 g of bees leave from 08:00 to 10:00, and come home empty from 15:00 to 18:00. There are no readings between 14:00 and 19:00.
   - Right: stores of 0 and food of 5,500 g, or at least a mark. SPEC.md separates nectar from departing foragers, and the program gives those figures both with the whole log and with one that ends at 14:00.
   - Seen: on the 13th, stores of -900 g, food of 4,600 g with no mark, and "Hungry: Ash". With the silence between 07:00 and 11:00 instead, the stores are +900 g and the food is 6,400 g. With no silence, but an inspection noted from 08:30 to 09:30, the stores are +465 g.
   - Each label follows NOTES.md, but README.md's lists of errors don't include this one.
3. **A small gain at dawn makes bees that are out count as lost stores.** The count is the same. On the 12th, Ash gains 60 g of dew from 04:00 to 06:00, and 900 g of bees leave from 08:00 to 10:00. The log ends at 11:00, as it does when the keeper looks that morning.
   - Right: about 900 g of bees are out, and Ash isn't hungry. NOTES.md says that if the readings stop before 22:00, weight that has left and not returned isn't lost stores. Without the dew, the program gets this right.
   - Seen: "Foragers leaving 0 g", "Loaded return +60 g", "Quiet hours -900 g", no bees out, stores of -840 g, food of 4,660 g and "Hungry: Ash". A table saved then has the same stores and food.
4. **One line from a scale that lost its clock changes the season's totals.** Ash gains 1,000 g from 12:00 to 17:00 each day. Its line for 20:00 on the 13th reads `1970-01-01 00:00,63000`.
   - Right: a measured change of +3,000 g and other of 0, since the hive went from 60,000 g to 63,000 g, or else a warning about that line.
   - Seen: the yard view and the saved table have a measured change of 0 and other of -3,000 g, with no warning about the line.

### For the owner to decide

I saw each of these, and each could hurt. README.md or NOTES.md already allows the first group.

- **A log that's cut short or emptied** while the screen is open takes its swarm notice with it, and nothing says that readings were lost.
- **A swarm of 2,000 g from 12:00 to 12:08 raises no notice** in any of these cases:
  - An unnoted 2,000 g goes on at 10:00 or at 14:00, or 9,000 g at 12:10. The food gets no "recount" either.
  - A 2,000 g roof comes off in an inspection noted as 09:30-10:00, and goes back on at 10:15. The swarm then "came and went".
  - A noted inspection ended at 11:50, or the scale is silent from 11:50 to 12:21.
  - The only neighbor's 3,000 g roof is off from 12:03 to 12:10, with no note. Or the only neighbor is a backup, `hives/Ash copy.csv`, which also doubles the yard's totals.
- **Nor do these:** 2,000 g at 07:59 or 19:00, 6,001 g at noon, two bursts of 650 g that are 20 minutes apart, 2,000 g from 09:30 to 10:00, and 1,500 g over an hour. The last two come off the stores.
- **Rain can pass for a swarm, or for lost stores.** 800 g that runs off in five minutes at 15:00 raises a notice. 800 g that lands within a minute, and then dries, leaves the stores at -800 g.
- **An unnoted box can count as nectar or food.** 2,800 g that goes on at 70 g a minute is all stores. An 8,000 g box, seven minutes after a noted feeding of 3,000 g, gives 11,000 g of feed with no mark.
- **Foragers that rush home,** 900 g in six minutes, leave the stores at -900 g.
- **A count and a harvest that start in the same minute** leave the honey in the food. A count of `12 kg` with 8,000 g taken shows 12,000 g, and no hunger.
- **`box 4` and `box: 4 kg` give no empty weight,** and no warning, so the honey is 4,000 g too high.
- **One day with no readings ends a hunger notice.** A hive counted at `12 kg` on the 11th loses 600 g a night, and is hungry on the 20th. With no readings on the 18th it isn't, though its 7,200 g would last 12 days.
- **A table can be saved where a broken link named notes.csv points.** The program then won't start.

Neither file names these:

- **A table replaces the records of a yard that's inside this one's folder.** `out/notes.csv` and `out/hives/Bay.csv` were both "Saved". So was `raw/d.log`, a log that this yard can't read, since its link in hives/ goes out of the folder and back in.
- **A noted feeding while the scale is silent gives no feed,** and no mark. I poured 3,000 g during a silence of 35 minutes.
- **`hives/BAY.CSV` is ignored with no warning,** and so is its swarm.
- **A log that's a link to `../raw/bay.log` isn't read,** though that's inside the yard's folder. The screen warns that "access is denied", and the table is saved without that hive.

### What's called proved

I checked README.md's ten rules against their claims, and rewrote that section. It had promised more than the claims do, or left a gap unnamed, in these places:

- Rules 2 and 6: an unnoted box can still reach the stores or the feed, and telling which changes are flights isn't proved (bugs 2 and 3).
- Rule 5: the check on a save treats equal notes as one (bug 1), and no claim says that the note saved is the one typed.
- Rule 7: no claim keeps a visit to its own handling changes, or says that the yard's row takes in every hive.
- Rule 9: a row for each hive is proved of the table in memory, and not of the file, and only for the logs that could be read.

## 8 January 2027, a second review, of 3b513fa

The code hasn't changed, so the four bugs above are still open. I ran the built program on a terminal, and looked where that review didn't. I tried:

- level hives with known noise, scales that round to 50, 100 or 200 g, and swarms among noise
- the same rain in different logs, showers with no gauge, snow, and foragers in the rain
- counts after the scales have stopped, and notes that end too soon or last for days
- notes.csv with CR LF, a byte-order mark, blank rows, control characters or no last line ending, and as a link
- the whole folder replaced while the screen was open, and a log that grew while a note was being typed
- a log's name that isn't UTF-8, lines from the years 0, 1 and 9999, odd typed times, and keys in one burst
- three years of six noisy scales, with a gauge that writes every minute and 2,190 notes, which opened in 7 s

I saw no panic and no lost note. Noise hid none of 80 swarms. I didn't try a failing disk or a power cut, or check what README.md calls proved.

The cases start from the same level hive as above, Ash, from 11 to 13 May. Unless one says otherwise, it has a count of `5.5 kg` at 09:00 on the 11th, and there's no rain.csv.

### Bugs, worst first

1. **A scale that wobbles, as in wind, gains or loses kilograms of stores that never existed.** On the 12th, the readings at 00:30, 01:30 and so on to 11:30 are 59,900 g, and the one after each is 60,100 g. All the others are 60,000 g.
   - Right: stores of about 0 and food of about 5,500 g. The hive was never more than 100 g from where it began and ended. With 59,901 g in place of 59,900 g, the program gets this right.
   - Seen: twelve "Unexplained rise" steps of +200 g, stores of -2,400 g, food of 3,100 g with no mark, and "Hungry: Ash". With each pair the other way round, the stores are +2,400 g and the food is 7,900 g, marked "recount".
   - Random noise doesn't even out, but drains the stores. I gave a level hive a count of `12 kg`, and 30 days of normal noise with a standard deviation of 50 g. In three runs the stores were -14,291, -15,207 and -19,852 g, and the food was 0 with no mark. At 40 g the stores were -305 to -1,873 g, and at 20 g they were 0.
   - Neither README.md nor NOTES.md warns of this.
2. **Once all the scales have stopped, a new count is ignored, and a starving hive isn't called hungry.** The count on the 11th is `12 kg`. The log ends with the 13th, and notes.csv also has `2026-05-20 09:00,2026-05-20 09:00,Ash,food_count,2 kg`.
   - Right: food of 2,000 g and "Hungry: Ash". TICKET.md says that "a hive's latest day is its last with readings or a count", and rule 8 that you're told of every hungry hive. The program does show both if a second hive's log runs through the 20th.
   - Seen: "Food: 12,000 g" with no mark and no notice. The only warning is "No recent readings". →, `]` and `t` all stay on the 13th, so the count can't be seen at all.
   - A count that's typed on the screen is dated the 13th. So `2 kg` at 10:00 is saved, but loses to a count of `12 kg` from 15:00 that day.
   - NOTES.md and README.md stop a hive's latest day at the yard's, but the rule in TICKET.md has no such limit.
3. **With no gauge, a sharp shower comes off the stores for good.** On the 12th, Ash gains 600 g of water from 14:00 to 14:06, and loses it again from 15:00 to 20:00.
   - Right: stores of 0 and food of 5,500 g. The program gives those if the same water lands over 30 minutes, or if rain.csv has 2 mm at 14:10.
   - Seen: "Unexplained +600 g", "Foragers leaving -600 g", stores of -600 g, food of 4,900 g with no mark, and "Hungry: Ash". If a neighbor gets the same shower, it's "Whole yard", and both lose 600 g.
   - rain.csv is optional. README.md warns of this only for rain that jumps by 200 g between readings, and this is 100 g a minute.
4. **Steady rain counts as nectar if the gauge also writes its zeros.** The count is `4.5 kg`. On the 13th, Ash gains 900 g of water from 14:00 to 17:00. The gauge tips 0.2 mm at 14:05, 14:10 and so on to 17:00. It writes a line every minute, with 0 in the others.
   - Right: "Rain +900 g", stores of 0, food of 4,500 g and "Hungry: Ash". The program gives those for the same 7.2 mm if the lines of 0 are left out.
   - Seen: "Rain +180 g", "Loaded return +720 g", stores of +720 g, food of 5,220 g and no hunger notice. The food comes right once the water has dried, but that counts as "Overnight drying", so both days' stores stay wrong.

### For the owner to decide

I saw each of these, and each could hurt. The first five follow from the rules in NOTES.md.

- **Foragers that come home in the rain are taken for water.** 900 g leave from 08:00 to 10:00 on the 12th, and come home from 15:00 to 16:00 in 2 mm of rain. The stores are -900 g, and Ash is called hungry. That's put right if they fly the next morning, and stays if they don't.
- **Snow that lies for over 24 hours comes off the stores.** 2,000 g lands from 18:00 to 22:00 on the 11th, with 8 mm in the gauge, and melts from 10:00 to 16:00 on the 13th. The food is 3,500 g with no mark.
- **A roof that goes back on over ten minutes after the note counts as honey, or against the feed.** A 3,000 g roof comes off with a super at 10:00, and is back at 10:15. If the harvest is noted as 10:00-10:01, the times of that step, 8,000 g of honey shows as 11,000 g. In the same way, 2,000 g of feed shows as -1,000 g. Neither has a mark.
- **A feeding that's noted for as long as the feeder is on hides a swarm.** With a row from 18:00 on the 11th to 18:00 on the 13th, a swarm of 2,000 g at noon on the 12th raises no notice, and comes off the feed.
- **Renaming a log parts the hive from its notes.** After Ash.csv became Alder.csv, a drop during Ash's noted inspection was announced as a swarm. The screen did warn that notes.csv names Ash, which has no scale.
- **A retired hive's notes hide the warnings about bad lines.** "notes.csv names Old, which has no scale" stays for good, and the rest are only "(and 1 more)", which no key opens. In my case that one was for a log whose every line was skipped.
- **At 80 by 24, a hive's own screen can cut the lists of names.** It named three of six silent scales, and 22 of 30 hungry hives with long names. The yard view named all of those.
