// What must never happen to a reader, in terms of what the public calls return.

part of storytags

// A story never shows up if it's tagged with something that's excluded, or that's beneath that.
pub proof fn exclusion_hides(results: Results, position: Size, own: u32, unwanted: u32) {
  spec source = results.selection.source

  require position < source.ids.size, source.written.at(position).has(own)
  require unwanted != blank,
    results.selection.excluded.has(unwanted),
    source.hierarchy.leads_to(own, unwanted)

  claim if results.ids() returns shown { not shown.has(source.ids[position]) }

  shown_if_it_matches(results.selection, position)
}

// The number beside an offer never counts an excluded story.
pub proof fn offers_leave_out_exclusions(results: Results, group: Int, branch: Str, limit: Size) {
  spec allowed = Selection { ..results.selection, included: [], groups: [] }

  claim if results.offers(group, branch, limit) returns offers {
    every offer in offers { offer.if_added <= allowed.count() }
  }

  prove every tag: u32 {
    results.selection.widening(group, tag).count() <= allowed.count()
  } by {
    sequences.count_grows(
      range_list(0, allowed.source.ids.size),
      at => results.selection.widening(group, tag).matches(at),
      at => allowed.matches(at),
    )
  }
}

// A story with an excluded tag, or one beneath that, is never a near miss.
pub proof fn near_misses_leave_out_exclusions(
  results: Results,
  limit: Size,
  position: Size,
  own: u32,
  unwanted: u32,
) {
  spec source = results.selection.source

  require position < source.ids.size, source.written.at(position).has(own)
  require unwanted != blank,
    results.selection.excluded.has(unwanted),
    source.hierarchy.leads_to(own, unwanted)

  claim if results.near_misses(limit) returns misses {
    every miss in misses { miss.id != source.ids[position] }
  }
}

// A story that's in the results is never listed as a near miss too.
pub proof fn near_misses_are_not_results(results: Results, limit: Size, position: Size) {
  require position < results.selection.source.ids.size, results.selection.matches(position)

  claim if results.near_misses(limit) returns misses {
    every miss in misses { miss.id != results.selection.source.ids[position] }
  }

  spec selection = results.selection
  prove every place in selection.choices() {
    selection.source.meets(position, selection.required_at(place))
  }

  filter_none(
    selection.choices(),
    place => not selection.source.meets(position, selection.required_at(place)),
  )
  prove not selection.is_near_miss(position)
  sequences.filtered_range(0, selection.source.ids.size, at => selection.is_near_miss(at))
}

// The number of near misses never differs from how many a full list has.
pub proof fn near_miss_count_matches_list(results: Results, limit: Size) {
  require limit >= results.selection.source.ids.size

  claim if results.near_miss_count() returns count and results.near_misses(limit) returns misses {
    count == misses.size
  }
}

// A story never goes missing if it matches, and never shows up twice.
pub proof fn match_shows_once(results: Results, position: Size) {
  require position < results.selection.source.ids.size, results.selection.matches(position)

  claim if results.ids() returns shown {
    shown.count(id => id == results.selection.source.ids[position]) == 1
  }

  shown_if_it_matches(results.selection, position)
  sequences.counted_once(results.selection.ids(), results.selection.source.ids[position])
}

proof fn shown_if_it_matches(selection: Selection, position: Size) {
  require is_distinct(selection.source.ids), position < selection.source.ids.size

  claim is_distinct(selection.ids())
  claim selection.ids().has(selection.source.ids[position]) == selection.matches(position)

  sequences.filtered_range(0, selection.source.ids.size, at => selection.matches(at))
}

// Renumbering never changes which stories a query finds, their order or their count.
pub proof fn numberings_agree(stories: [Story], rules: TagRules, query: Query) {
  require stories.size <= u32.max_value()

  claim if Archive.build(stories, rules, :similar_together) returns renumbered
      and Archive.build(stories, rules, :as_given) returns as_given
      and renumbered.search(query) returns ours
      and as_given.search(query) returns theirs
      and ours.ids() returns our_ids
      and theirs.ids() returns their_ids {
    our_ids == their_ids and ours.count == theirs.count
  }
}

// Renumbering never changes the near misses, their number, their order or the choices beside them.
pub proof fn near_misses_ignore_numbering(
  stories: [Story],
  rules: TagRules,
  query: Query,
  limit: Size,
) {
  require stories.size <= u32.max_value()

  claim if Archive.build(stories, rules, :similar_together) returns renumbered
      and Archive.build(stories, rules, :as_given) returns as_given
      and renumbered.search(query) returns ours
      and as_given.search(query) returns theirs
      and ours.near_misses(limit) returns our_misses
      and theirs.near_misses(limit) returns their_misses {
    our_misses == their_misses
  }

  claim if Archive.build(stories, rules, :similar_together) returns renumbered
      and Archive.build(stories, rules, :as_given) returns as_given
      and renumbered.search(query) returns ours
      and as_given.search(query) returns theirs
      and ours.near_miss_count() returns our_count
      and theirs.near_miss_count() returns their_count {
    our_count == their_count
  }
}
