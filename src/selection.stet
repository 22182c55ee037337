// What a query means, for the claims in storytags.stet. Nothing here is built.
//
// A story goes by its position among those given, and a tag by the vocabulary's number for it. So
// none of this depends on how the archive numbers its stories.

import ./hierarchy { Hierarchy }
import ./look_alikes
import ./rows { Rows }
import ./sequences { count_grows, counts_add }
import ./vocabulary { blank }

// What an archive was built from. `written` has a row for each story, with its tags as written,
// and `links` has one for each link that was given.
pub spec data Source {
  ids: List<Int>,
  written: Rows,
  links: Rows,
  hierarchy: Hierarchy,
  tag_count: Int,
}

// A story has a tag if it's tagged with that or with anything beneath it. No story has `blank`.
pub spec fn Source.has(self, position: Int, tag: u32) -> Bool {
  @hierarchy.gives(@written.at(position), tag)
}

pub spec fn Source.is_in_branch(self, tag: u32, top: u32) -> Bool {
  tag < @tag_count and @hierarchy.is_beneath(tag, top)
}

// A group with no names asks for nothing.
pub spec fn Source.meets(self, position: Int, group: [u32]) -> Bool {
  group.size == 0 or any tag in group { @has(position, tag) }
}

// A query on an archive. A name that's no tag's is `blank` here, so `included_as` has the included
// names, to tell those apart.
pub spec data Selection {
  source: Source,
  included: List<u32>,
  included_as: List<Text>,
  excluded: List<u32>,
  groups: List<List<u32>>,
}

pub spec fn Selection.matches(self, position: Int) -> Bool {
  (every tag in @included { @source.has(position, tag) })
    and (every tag in @excluded { not @source.has(position, tag) })
    and every group in @groups { @source.meets(position, group) }
}

pub spec fn Selection.positions(self) -> [Int] {
  range_list(0, @source.ids.size).filter(position => @matches(position))
}

pub spec fn Selection.count(self) -> Int { @positions().size }

pub spec fn Selection.ids(self) -> [Int] {
  @positions().map(position => @source.ids.get(position) else 0)
}

pub spec fn Selection.including(self, tag: u32) -> Selection {
  Selection { ..self, included: @included + [tag] }
}

pub spec fn Selection.excluding(self, tag: u32) -> Selection {
  Selection { ..self, excluded: @excluded + [tag] }
}

// Whether including a tag would take some of the stories away, and so would excluding it.
pub spec fn Selection.is_changed_by(self, tag: u32) -> Bool {
  @including(tag).count() < @count() and @excluding(tag).count() < @count()
}

// The query with one more tag in one of its groups.
pub spec fn Selection.widening(self, group: Int, tag: u32) -> Selection {
  ticked = @groups.get(group) else return self
  Selection { ..self, groups: @groups.with_item_at(group, ticked + [tag]) }
}

// The stories that have none of a group's tags, but match all the rest of the query.
pub spec fn Selection.missed_by(self, group: Int) -> Selection {
  ticked = @groups.get(group) else return self
  Selection { ..self, excluded: @excluded + ticked, groups: @groups.with_item_at(group, []) }
}

// A query's requirements are its included tags and then its groups, and each goes by its place
// there. These are the tags that would each meet one.
pub spec fn Selection.required_at(self, place: Int) -> [u32] {
  if @included.get(place) is some(tag) {
    [tag]
  } else {
    @groups.get(place - @included.size) else []
  }
}

// A name's key, wherever the code can work one out. A proof's text may be too long for that.
spec fn key_of(name: Text) -> Text {
  if name.size <= Size.max_items() and look_alikes.key_of(name) returns _ {
    look_alikes.key_of(name)
  } else {
    name
  }
}

// Whether a blank or unknown name with this key was included before a place.
pub spec fn Selection.has_unknown_before(self, place: Int, key: Text) -> Bool {
  any earlier, name in @included_as {
    earlier < place and @included.get(earlier) == blank and key_of(name) == key
  }
}

// A tag that was already included isn't another choice, nor is a blank or unknown name that reads
// as an earlier one does, nor a group with no names.
pub spec fn Selection.is_choice(self, place: Int) -> Bool {
  if @included.get(place) is some(tag) {
    if tag == blank and @included_as.get(place) is some(name) {
      not @has_unknown_before(place, key_of(name))
    } else {
      not @included[..place].has(tag)
    }
  } else {
    @required_at(place).size > 0
  }
}

pub spec fn Selection.choices(self) -> [Int] {
  range_list(0, @included.size + @groups.size).filter(place => @is_choice(place))
}

// The places of the choices that a story fails.
pub spec fn Selection.failed_by(self, position: Int) -> [Int] {
  @choices().filter(place => not @source.meets(position, @required_at(place)))
}

pub spec fn Selection.is_near_miss(self, position: Int) -> Bool {
  @failed_by(position).size == 1 and every tag in @excluded { not @source.has(position, tag) }
}

pub spec fn Selection.near_misses(self) -> [Int] {
  range_list(0, @source.ids.size).filter(position => @is_near_miss(position))
}

// Including a tag leaves the stories that have it, and excluding it leaves the rest.
pub proof fn tag_divides(selection: Selection, tag: u32) {
  spec having = selection.positions().count(position => selection.source.has(position, tag))
  claim selection.including(tag).count() == having
  claim selection.excluding(tag).count() == selection.count() - having

  spec all = range_list(0, selection.source.ids.size)
  filter_same(
    all,
    at => selection.including(tag).matches(at),
    at => selection.matches(at) and selection.source.has(at, tag),
  )
  filter_same(
    all,
    at => selection.excluding(tag).matches(at),
    at => selection.matches(at) and not selection.source.has(at, tag),
  )
}

// A group that has names gains the stories that it missed and that have the new tag. One that has
// none gains nothing.
pub spec fn Selection.gains_what_it_missed(self, group: Int, tag: u32) -> Bool {
  if @groups.get(group) is some(ticked) and ticked.size > 0 {
    @widening(group, tag).count() == @count() + @missed_by(group).including(tag).count()
  } else {
    @widening(group, tag).count() <= @count()
  }
}

pub proof fn widening_adds(selection: Selection, group: Int, tag: u32) {
  claim selection.gains_what_it_missed(group, tag)

  spec all = range_list(0, selection.source.ids.size)
  spec wider = selection.widening(group, tag)
  spec gained = selection.missed_by(group).including(tag)
  if selection.groups.get(group) is some(ticked) {
    if ticked.size > 0 {
      counts_add(
        all,
        at => wider.matches(at),
        at => selection.matches(at),
        at => gained.matches(at),
      )
    } else {
      count_grows(all, at => wider.matches(at), at => selection.matches(at))
    }
  }
}
