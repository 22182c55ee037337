# Notes

## Open questions about the spec
None.

## Rules that must always hold
1. When I exclude a tag, I never see a story that has it, one of its synonyms or anything beneath it, whichever of the spellings below the author, the rules or I used. No group, offer or near miss brings such a story back.
2. In the results, I see every story that has all the tags I included, at least one from each of my groups that has any names, and none that I excluded, once each, and no others.
3. The count beside a suggested tag is exactly what choosing it leaves, when its name is given back just as it's shown.
4. A tag that would change nothing is never suggested.
5. Renumbering never alters a result: not the stories, their order, the counts, the suggestions, the offers or the near misses.
6. A tag's list reads back exactly as it was stored.
7. Names that the list below doesn't join are never merged, unless synonyms join them.
8. The number beside an offer is exactly how many stories I get when I add its name, as shown, to that group.
9. A tag that would add nothing is never offered.
10. A near miss fails exactly one of my choices, and that's the one shown beside it.
11. The name that a tag is shown by has no line break or direction override.
12. The number of near misses is exactly how many the full list has, under either numbering.

## Other rules
- Two names are one tag if they read the same. That holds wherever a name is given: in stories, synonyms, links, queries and their groups, the tops of branches, and `tag_name`. This is the whole list of how a name is read:
  - Unicode's default ignorable characters count for nothing, except those that tell flags apart (U+E0020 to U+E007F). So these are the invisible characters: U+00AD, U+034F, U+061C, U+115F, U+1160, U+17B4, U+17B5, U+180B to U+180F, U+200B to U+200F, U+202A to U+202E, U+2060 to U+206F, U+3164, U+FE00 to U+FE0F, U+FEFF, U+FFA0, U+FFF0 to U+FFF8, U+1BCA0 to U+1BCA3, U+1D173 to U+1D17A, U+E0000 to U+E001F and U+E0080 to U+E0FFF.
  - Once those are gone, any run of white space (Unicode's White_Space) counts as one plain space.
  - U+2018 and U+2019 count as a straight apostrophe, U+201C and U+201D as a straight double quote, each of U+2010 to U+2015 as one hyphen, and U+2026 as three full stops. So two dashes are two hyphens.
  - The full-width forms, U+FF01 to U+FF5E, count as their ASCII characters.
  - After that, case, spaces at either end and how an accent was typed don't count. Accents themselves do, and Turkish's two kinds of i stay apart, as in "İpek" and "ipek".
- A name that has only white space and those invisible characters is blank, and is no tag. Stories, synonyms and the hierarchy are read as if it weren't there.
- Groups of synonyms that share a name are merged.
- A tag is shown by the first name that it was given: in the synonyms, or else the hierarchy, or else the stories. The direction overrides, U+202A to U+202E and U+2066 to U+2069, are left out of it. Then each run of white space is shown as one plain space, with none at the ends. Everything else stays as it was written.
- Including a tag also includes what's beneath it, so including and excluding a tag always divide the results between them.
- A query that names an unknown tag isn't refused, and that tag is on no story. So a misspelled exclusion hides nothing, unless the caller looks the name up first.
- There's no limit on the tags above a story's own. README.md says what they cost.
- A tag may be beneath several others. Tags that form a loop are all beneath each other, so they match the same stories.
- Giving a link more than once changes no result, and only costs the time to read it.
- Renumbering puts stories that are written with the same tags side by side. Of the broader tags, it need only heed those that lead a topic, as a fandom leads its characters.
- Queries may read bitmaps for the common tags, and an index by story, so long as every tag's list is still coded and the other tags' blocks are skipped.
- If a story matches both an included and an excluded tag, it's left out.
- Results come in the order that the stories were given.
- Two stories with the same id are refused.
- A suggestion has two counts, for including it and for excluding it. So a tag that's on every result isn't suggested, nor is one that's on none.
- The tag that divides the results most evenly is suggested first. Two tags that divide them in the same way may both be suggested.
- Among tags that divide the results equally well, the one that the whole archive uses more is suggested first, and then they go by name as it's read above, so a curly apostrophe sorts as a straight one does.
- A name in a group covers its synonyms and everything beneath it. Repeats and overlaps change nothing.
- A group with no names asks for nothing, but one with only blank or unknown names matches nothing.
- A group's own tag may be suggested, if it divides the results.
- A tag's branch is every tag beneath it, by any number of links. The tag itself isn't in it, even where a loop leads back. A blank or unknown name has an empty branch.
- A branch's suggestions are the full list of suggestions, in its order, less the tags outside the branch, and only then cut to the limit.
- An offer is a tag in a branch, with the number of results that there would be if it were added to one group and the rest of the query stayed as it is. It's made only if that's more than there are now, even where there are none now.
- The offer with the largest number comes first, and ties go as for suggestions. If there are fewer offers than the limit, none is missing.
- A group's position counts from 0, and groups with no names are counted too. A position where the query has no group gives no offers. Nor does a group with no names, since its first tag could only take stories away.
- On a million stories, a search with a few groups of twenty names, a branch's ten suggestions, and ten offers each take under a tenth of a second, even where the branch has fifty thousand tags.
- A near miss is a story that has no excluded tag, and fails just one of the included tags and groups. A whole group is one choice, and a group with no names is none.
- A tag that's included twice, by any spelling or synonym, is one choice. So are included names that read the same, though the archive doesn't know them, and so are all blank names. Unknown names that read differently are separate choices.
- Choices that overlap are still separate: a tag and a broader one, two tags in a loop, two equal groups, or a tag and a group that has it.
- If a tag is both included and excluded, a story that lacks it fails that one choice, and a story that has it is excluded.
- The choice beside a near miss is spelled just as the query has it, white space and all: the first name that it was included by, or all of the group's names in order.
- Near misses come in the order that the stories were given, and are then cut to the limit. They can be asked for however many results there are.
- On a million stories, ten near misses take under a tenth of a second, for a query as large as a full page of tick boxes. So does counting them all, in about the same memory.
