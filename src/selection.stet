// What a query means, for the claims in storytags.stet. Nothing here is built.
//
// A story goes by its position among those given, and a tag by the vocabulary's number for it. So
// none of this depends on how the archive numbers its stories.

import ./hierarchy { Hierarchy }
import ./rows { Rows }

// What an archive was built from. `written` has a row for each story, with its tags as written,
// and `links` has one for each link that was given.
pub spec data Source {
  ids: List<Int>,
  written: Rows,
  links: Rows,
  hierarchy: Hierarchy,
  tag_count: Int,
}

// A story has a tag if it's tagged with that or with anything beneath it. No story has `blank`.
pub spec fn Source.has(self, position: Int, tag: u32) -> Bool {
  @hierarchy.gives(@written.at(position), tag)
}

// A group with no names asks for nothing.
pub spec fn Source.meets(self, position: Int, group: [u32]) -> Bool {
  group.size == 0 or any tag in group { @has(position, tag) }
}

// A query on an archive. A name that's no tag's is `blank` here.
pub spec data Selection {
  source: Source,
  included: List<u32>,
  excluded: List<u32>,
  groups: List<List<u32>>,
}

pub spec fn Selection.matches(self, position: Int) -> Bool {
  (every tag in @included { @source.has(position, tag) })
    and (every tag in @excluded { not @source.has(position, tag) })
    and every group in @groups { @source.meets(position, group) }
}

pub spec fn Selection.positions(self) -> [Int] {
  range_list(0, @source.ids.size).filter(position => @matches(position))
}

pub spec fn Selection.count(self) -> Int { @positions().size }

pub spec fn Selection.ids(self) -> [Int] {
  @positions().map(position => @source.ids.get(position) else 0)
}

pub spec fn Selection.including(self, tag: u32) -> Selection {
  Selection { ..self, included: @included + [tag] }
}

pub spec fn Selection.excluding(self, tag: u32) -> Selection {
  Selection { ..self, excluded: @excluded + [tag] }
}

// Whether including a tag would take some of the stories away, and so would excluding it.
pub spec fn Selection.is_changed_by(self, tag: u32) -> Bool {
  @including(tag).count() < @count() and @excluding(tag).count() < @count()
}

// Including a tag leaves the stories that have it, and excluding it leaves the rest.
pub proof fn choices_divide(selection: Selection, tag: u32) {
  spec having = selection.positions().count(position => selection.source.has(position, tag))
  claim selection.including(tag).count() == having
  claim selection.excluding(tag).count() == selection.count() - having

  spec all = range_list(0, selection.source.ids.size)
  filter_same(
    all,
    at => selection.including(tag).matches(at),
    at => selection.matches(at) and selection.source.has(at, tag),
  )
  filter_same(
    all,
    at => selection.excluding(tag).matches(at),
    at => selection.matches(at) and not selection.source.has(at, tag),
  )
}
