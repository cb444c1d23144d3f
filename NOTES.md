# Notes

## Open questions
- The spec gives no file formats. I chose a folder of CSV files, which README.md describes. Do the real scales write something else?
- The spec gives no thresholds. Mine come from general beekeeping figures, and haven't been tried on a real scale's log.
- Hives that swarm in the same few minutes look like weather, if they're most of the yard. Their drops are listed as shared with the neighbors, and raise no notice. Should they?
- A light box that's taken off by day with no note looks like a swarm. It raises a notice until it's noted, since a missed swarm costs more than a false alarm.

## Rules that must always hold
1. The labeled changes add up to the change that my scale measured, to the gram.
2. Adding or removing a box never counts as nectar, even if I forget to note it.
3. A drop during an inspection that I noted is never announced as a swarm.
4. When a swarm's weight leaves by day and stays away, and nothing else explains it, I'm told.
5. A note that I saved is never lost, and my scales' files are never changed.
