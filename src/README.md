# How it works
The public calls are in ../storytags.stet. They look names up by resolving.stet, and reach the index by answering.stet.

1. Names are looked up in a packed hash table. Only those that aren't ASCII, or that have odd spaces, have their look-alikes replaced and are folded by Unicode's rules (vocabulary.stet, look_alikes.stet).
2. A sample shows which tags go together, such as a fandom and its characters. Stories are sorted by those topics and then by their other tags, which puts similar ones together (topics.stet, renumber.stet).
3. Each story gets the tags above its own, so a query reads one list for a tag. A build's time and memory therefore grow with the number of tags above each story's own, and all the tags in a loop count (broadening.stet).
4. Each tag's list is cut into blocks of 128 in binary interpolative code (interpolative.stet, tag_lists.stet). A run of consecutive stories, however long, is one header.
5. Two indexes are kept beside the lists. Up to 255 of the most common tags have bitmaps, which queries read in place of their lists, and each story's tags are stored by story (story_tags.stet).
6. A search decodes the other tags' lists, and skips each block whose range has nothing that's still in the running. Where few stories are left, it checks their own tags for exclusions instead (search.stet).
7. Suggestions count the common tags first. Another tag is only considered if it's used enough to be among the best (splits.stet).
8. A group keeps the stories that excluding it would remove, so it reads the lists as an exclusion does, and skips the same blocks (search.stet).
9. A branch is found by following the links down from its top (branches.stet). Offers search for the stories that only the group keeps out, and count the branch's tags among those.
10. Near misses read each choice's lists once, and keep a bitmap of the stories that have failed one choice. A story drops out at its second failure, and blocks are skipped where none is left. Only the stories that are listed have their own tags read, to see which choice they failed, and counting skips that step (near_search.stet).

## Words
Each of these has one meaning throughout the code.

| Word | Meaning |
|-|-|
| position | Where a story was among those given. A story's number is where renumbering put it. |
| rank | A tag's number in the index, where the common tags come first. A `RankSet` is any set of them. |
| choice | One of a reader's included tags or groups, which a near miss may fail. |
| offer | A tag that would add stories if it joined a group. A candidate for any list is *considered*. |
| widen | To add a tag to a group. |
| broaden | To add the tags that are above a story's own. |
