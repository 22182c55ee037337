# Notes

## Open questions about the spec
None.

## Rules that must always hold
1. When I exclude a tag, I never see a story that has it, one of its synonyms or anything beneath it, whichever of the spellings below the author, the rules or I used. No group, offer or near miss brings such a story back.
2. In the results, I see every story that has all the tags I included, at least one from each of my groups that has any names, and none that I excluded, once each, and no others.
3. The number beside a suggested or offered tag is exactly how many stories I get when I include it, exclude it or add it to that group, with its name just as it's shown.
4. A tag that would change nothing is never suggested, and one that would add nothing is never offered.
5. Renumbering never alters a result: not the stories, their order, the counts, the suggestions, the offers or the near misses.
6. A tag's list reads back exactly as it was stored.
7. Names that the list below doesn't join are never merged, unless synonyms join them.
8. A near miss fails exactly one of my choices, and that's the one shown beside it.
9. The number of near misses is exactly how many the full list has.
10. The name that a tag is shown by has no line break or direction override.

## Other rules

### Names
- Two names are one tag if they read the same. That holds wherever a name is given: in stories, synonyms, links, queries and their groups, the tops of branches, and `tag_name`. This is the whole list of how a name is read:
  - Unicode's default ignorable characters count for nothing, except those that tell flags apart (U+E0020 to U+E007F). So these are the invisible characters: U+00AD, U+034F, U+061C, U+115F, U+1160, U+17B4, U+17B5, U+180B to U+180F, U+200B to U+200F, U+202A to U+202E, U+2060 to U+206F, U+3164, U+FE00 to U+FE0F, U+FEFF, U+FFA0, U+FFF0 to U+FFF8, U+1BCA0 to U+1BCA3, U+1D173 to U+1D17A, U+E0000 to U+E001F and U+E0080 to U+E0FFF.
  - Once those are gone, any run of white space (Unicode's White_Space) counts as one plain space.
  - U+2018 and U+2019 count as a straight apostrophe, U+201C and U+201D as a straight double quote, each of U+2010 to U+2015 as one hyphen, and U+2026 as three full stops. So two dashes are two hyphens.
  - The full-width forms, U+FF01 to U+FF5E, count as their ASCII characters.
  - After that, case, spaces at either end and how an accent was typed don't count. Accents themselves do, and Turkish's two kinds of i stay apart, as in "İpek" and "ipek".
- A name that has only white space and those invisible characters is blank. Stories, synonyms and the hierarchy are read as if it weren't there. In a query, a blank or unknown name is on no story and has an empty branch, so a group with only such names matches nothing.
- A tag is shown by the first name that it was given: in the synonyms, or else the hierarchy, or else the stories. The direction overrides, U+202A to U+202E and U+2066 to U+2069, are left out of it. Then each run of white space is shown as one plain space, with none at the ends. Everything else stays as it was written.

### Broader tags
- A tag may be beneath several others. Tags that form a loop are all beneath each other, so they match the same stories.
- Giving a link more than once changes no result, and only costs the time to read it.
- A branch reaches down by any number of links. Its top isn't in it, even where a loop leads back.

### Suggestions and offers
- Any tag that divides the results may be suggested, even if it's in one of the query's groups, or another tag divides them in the same way.
- A branch's suggestions are the full list of suggestions, in its order, less the tags outside the branch, and only then cut to the limit.
- The offer with the largest number comes first. There can be offers even where there are no results.
- Among suggestions or offers that are equally good, the tag that the whole archive uses more comes first. Then they go by name as it's read above, so a curly apostrophe sorts as a straight one does.
- A group's position counts from 0, and groups with no names are counted too. A position where the query has no group gives no offers. Nor does a group with no names, since its first tag could only take stories away.

### Near misses
- Included names are one choice if they stand for one tag or read the same, even if they're unknown or blank. All other choices are separate, even where they overlap: a tag and a broader one, two tags in a loop, two equal groups, or a tag and a group that has it. A group with no names isn't a choice.
- If a tag is both included and excluded, a story that lacks it fails that one choice, and a story that has it is excluded.
- The choice beside a near miss is spelled just as the query has it, white space and all: the first name that it was included by, or all of the group's names in order.
- Near misses can be asked for however many results there are.

### Speed
- Renumbering puts stories that are written with the same tags side by side. Of the broader tags, it need only heed those that lead a topic, as a fandom leads its characters.
- Queries may read bitmaps for the common tags, and an index by story, so long as every tag's list is still coded and the other tags' blocks are skipped.
- On a million stories, each of these takes under a tenth of a second: a search with a few groups of twenty names, ten suggestions or offers from a branch of fifty thousand tags, and listing ten near misses or counting them all, for a query as large as a full page of tick boxes. Counting them takes about the same memory as listing ten.
