# Reviews
Each review describes the package as it was then. The owner has since decided all of the points below, and NOTES.md has the rules as they are now.

## 2027-01-07, after near misses
**No bug was found.**

### What was tried
- About 8,400 drawn archives of up to 3,000 stories, and 86 of up to 270,000, with 30 queries each under both numberings. Every count, id, suggestion, offer, near miss and shown name agreed with a separate model, written in Python from NOTES.md. They had loops, merged synonyms, many ties, disguised and blank names, names made to collide, ids at both ends of Int, limits from 0 to the largest, and sizes on either side of a block, a tile and a section.
- Extremes, for panics and time: a name of 9 MB, one with 400,000 accents, stories with 500,000 tags, chains of 300,000 links or synonyms, 500,000 colliding names, 200,000 identical stories, and queries of 100,000 names. None took much over a second.
- Ten near misses on a million stories, in six kinds of archive, for up to twenty groups of twenty names and for one group of 60,000. The slowest took 26 ms on four cores, and 96 ms on one. The 0.13 s that README.md gives for one core wasn't reached on this machine.
- The demo, with empty, repeated, contradictory and out-of-range arguments.

### For the owner to decide
Each of these is what NOTES.md or README.md says, and each was seen.
1. **A misspelled exclusion hides nothing, and the search doesn't say so.** With a story tagged Potter and MCD, including Potter and General and excluding "MDC" lists it as a near miss. Results have the same gap. So does a look-alike that isn't in NOTES.md's list: excluding "Don't" leaves a story tagged "Donʼt", with U+02BC. A caller can catch an unknown name with `tag_name`, but has to remember to.
2. **A story that fails only an exclusion isn't a near miss,** though the ticket calls each tag in the query a choice. Including Potter and excluding MCD never lists that story. This is the open question in NOTES.md, and it's the safer reading.
3. **A large loop in the hierarchy can use up the memory, with no warning.** For 200,000 stories with one tag each, from 2,000 tags, the peak was 0.2 GB with those tags beneath one heading, and 2.9 GB with them in one loop. That matters if members can edit the links.
4. **Repeating an unknown name empties the near misses.** Including Potter and Flufff lists every Potter story, but Potter, Flufff and Flufff lists none. The ticket makes each unknown name a choice of its own, and a repeat is taken to be another.

## 2027-01-07, a second look
**No bug was found.** This review looked where the one above didn't.

### What was tried
- The package from a separate project, added by `stet add`. README.md's three examples print what it says they do.
- 3,000 drawn archives, under both numberings, whose names mix stacked accents, Turkish i, ß, ligatures, Greek, Hangul, control characters and the listed look-alikes. Every answer, shown name and count of entries agreed with a model that uses Python's Unicode tables, and not Stet's.
- Larger archives, against tests/plain.stet: six shapes, with up to 4.2 million stories or 1.2 million tags. All agreed. In an archive of 40 million different names, each name found its own tag.
- The limits of a tenth of a second, on a million stories in eight shapes, with up to 75 tags to a story and branches of 50,000 tags that were flat, deep or had several parents. No search, suggestions, offers or near misses took over 23 ms on four cores.
- Odd builds: three million stories with no tags or only blank ones, two million links with no stories, huge stories among many ties, and a chain of 200 tags with each linked to all those above it. The last was slowest, at 4 s for a million stories.
- Sixteen builds and searches at once, on one to four cores. The answers were always the same.

### For the owner to decide
Each of these follows from NOTES.md, and each was seen.
1. **A story can slip past a correctly spelled exclusion, and `tag_name` gives no warning.** That's wider than the first point above, since the reader's name is known.
   - Excluding "MCD" leaves a story tagged "MCD" followed by U+061C, U+2063, U+3164, U+034F or U+FE00. Those are invisible too, but aren't in NOTES.md's list. U+061C is the Arabic direction mark, and the other two direction marks are listed.
   - In Turkish, ordinary capitals are enough. Excluding "intihar" (suicide) leaves a story tagged "İntihar", and excluding "Ölüm Acısı" leaves "ÖLÜM ACISI". A synonym has to join each such pair.
2. **One shared abbreviation merges two tags, with no warning.** With the synonyms ["Star Wars", "SW"] and ["Snow White", "SW"], including Star Wars finds the Snow White stories, and Snow White is shown as "Star Wars".
3. **A long list of near misses takes memory for every name of each failed group.** On a million stories that all fail one group, asking for them all peaked at 1.2 GB for a group of twenty names, and at 5.7 GB and 5.6 s for a hundred. Asking for ten, with twenty names, peaked at 0.2 GB. There's no call that counts near misses, so a caller who wants to show their number has to ask for them all.
4. **The first author to use a tag decides how everyone sees it,** unless the rules name it. If the first story has "Slow" and "Burn" with three line breaks between, the suggestion has those line breaks, though later stories say "Slow Burn". README.md only warns of direction overrides.
