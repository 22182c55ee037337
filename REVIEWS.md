# Reviews

## 2027-01-07, after near misses
**No bug was found.**

### What was tried
- About 8,400 drawn archives of up to 3,000 stories, and 86 of up to 270,000, with 30 queries each under both numberings. Every count, id, suggestion, offer, near miss and shown name agreed with a separate model, written in Python from NOTES.md. They had loops, merged synonyms, many ties, disguised and blank names, names made to collide, ids at both ends of Int, limits from 0 to the largest, and sizes on either side of a block, a tile and a section.
- Extremes, for panics and time: a name of 9 MB, one with 400,000 accents, stories with 500,000 tags, chains of 300,000 links or synonyms, 500,000 colliding names, 200,000 identical stories, and queries of 100,000 names. None took much over a second.
- Ten near misses on a million stories, in six kinds of archive, for up to twenty groups of twenty names and for one group of 60,000. The slowest took 26 ms on four cores, and 96 ms on one. The 0.13 s that README.md gives for one core wasn't reached on this machine.
- The demo, with empty, repeated, contradictory and out-of-range arguments.

### For the owner to decide
Each of these is what NOTES.md or README.md says, and each was seen.
1. **A misspelled exclusion hides nothing, and the search doesn't say so.** With a story tagged Potter and MCD, including Potter and General and excluding "MDC" lists it as a near miss. Results have the same gap. So does a look-alike that isn't in NOTES.md's list: excluding "Don't" leaves a story tagged "Donʼt", with U+02BC. A caller can catch an unknown name with `tag_name`, but has to remember to.
2. **A story that fails only an exclusion isn't a near miss,** though the ticket calls each tag in the query a choice. Including Potter and excluding MCD never lists that story. This is the open question in NOTES.md, and it's the safer reading.
3. **A large loop in the hierarchy can use up the memory, with no warning.** For 200,000 stories with one tag each, from 2,000 tags, the peak was 0.2 GB with those tags beneath one heading, and 2.9 GB with them in one loop. That matters if members can edit the links.
4. **Repeating an unknown name empties the near misses.** Including Potter and Flufff lists every Potter story, but Potter, Flufff and Flufff lists none. The ticket makes each unknown name a choice of its own, and a repeat is taken to be another.
