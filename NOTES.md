# Notes

## Open questions
- **Does it count when a neighbor reports back that they did tell the household?** The spec only rules out the promise. Here it counts, since otherwise a promise could never save a visit. It needs a promise from that neighbor first, counts for no more than the neighbor was told, and is shown as `"how": "neighbor"`.
- **Does an earlier arrival reopen calls?** The spec only speaks of a rise. Here a household is called again if the water is now due more than an hour sooner than it was told.
- **Are the timings right for these roads?** The spec gives none. Ours are in README.md, and at the top of src/call.stet and src/queue.stet. The one that matters most is that an untold home goes on the visit list an hour before the water.

## Rules that must always hold
1. A neighbor's promise or a voicemail never counts as my household being told.
2. Being told of a lower warning never counts as being told of a higher one.
3. Every affected household is in exactly one list: confirmed, in progress, waiting or visit.
4. Nobody is forgotten. Claims and promises run out, and we're chased until we're confirmed, unless a duty officer knowingly stops it.
5. Those with the least time, and those who can tell an unreachable neighbor, are called first.
6. Two volunteers never hold the same household at once.
7. Only I, the volunteers and the duty officers see my household's details.
