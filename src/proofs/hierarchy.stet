// Why a walk that stops when it finds nothing new has found every tag above where it started.

part of hierarchy

pub proof fn leads_to_itself(hierarchy: Hierarchy, tag: u32) { claim hierarchy.leads_to(tag, tag) }

proof fn chain_leads(hierarchy: Hierarchy, tag: u32, broader: u32, chain: Chain) {
  require hierarchy.leads_within(tag, broader, chain.links)

  claim hierarchy.leads_to(tag, broader)
}

pub proof fn leads_further(hierarchy: Hierarchy, tag: u32, between: u32, broader: u32) {
  require hierarchy.leads_to(tag, between), hierarchy.has_link(between, broader)

  claim hierarchy.leads_to(tag, broader)

  unfold hierarchy.leads_to(tag, between)
  prove every chain: Chain {
    if hierarchy.leads_within(tag, between, chain.links) { hierarchy.leads_to(tag, broader) }
  } by {
    chain_leads(hierarchy, tag, broader, Chain { links: max(chain.links, 0) + 1 })
  }
}

proof fn chain_starts_lower(
  hierarchy: Hierarchy,
  tag: u32,
  between: u32,
  broader: u32,
  links: Int,
) {
  require hierarchy.has_link(tag, between), hierarchy.leads_within(between, broader, links)
  decreases links

  claim hierarchy.leads_to(tag, broader)

  if between == broader {
    leads_further(hierarchy, tag, tag, broader)
  } else {
    prove every last: u32 {
      if hierarchy.leads_within(between, last, links - 1) and hierarchy.has_link(last, broader) {
        hierarchy.leads_to(tag, broader)
      }
    } by {
      chain_starts_lower(hierarchy, tag, between, last, links - 1)
    }
  }
}

pub proof fn leads_from_lower(hierarchy: Hierarchy, tag: u32, between: u32, broader: u32) {
  require hierarchy.has_link(tag, between), hierarchy.leads_to(between, broader)

  claim hierarchy.leads_to(tag, broader)

  prove every chain: Chain {
    if hierarchy.leads_within(between, broader, chain.links) { hierarchy.leads_to(tag, broader) }
  } by {
    chain_starts_lower(hierarchy, tag, between, broader, chain.links)
  }
}

// Whether all the links to some tags come from tags that have been found.
pub spec fn Hierarchy.is_closed_below(self, tags: [u32], found: [u32]) -> Bool {
  every broader in tags {
    every tag: u32 { not @has_link(tag, broader) or found.has(tag) }
  }
}

proof fn closed_below_has_chain(hierarchy: Hierarchy, found: [u32], tag: u32, links: Int) {
  require hierarchy.is_closed_below(found, found), not found.has(tag)
  decreases links

  claim every broader: u32 {
    not hierarchy.leads_within(tag, broader, links) or not found.has(broader)
  }

  if links > 0 { closed_below_has_chain(hierarchy, found, tag, links - 1) }
}

pub proof fn closed_below_has_all(hierarchy: Hierarchy, found: [u32], top: u32) {
  require hierarchy.is_closed_below(found, found), found.has(top)

  claim every tag: u32 {
    if not found.has(tag) { not hierarchy.leads_to(tag, top) }
  } by {
    prove every chain: Chain { not hierarchy.leads_within(tag, top, chain.links) } by {
      closed_below_has_chain(hierarchy, found, tag, chain.links)
    }
  }
}

// Whether all the links from some tags lead to tags that have been found.
spec fn Hierarchy.is_closed(self, tags: [u32], found: [u32]) -> Bool {
  every tag in tags {
    every broader: u32 { not @has_link(tag, broader) or found.has(broader) }
  }
}

proof fn closes_one_more(hierarchy: Hierarchy, before: [u32], found: [u32], done: Int) {
  require 0 <= done < before.size <= found.size, found[..before.size] == before
  require hierarchy.is_closed(before[..done], before)
  require every broader: u32 {
    not hierarchy.has_link(before[done], broader) or found.has(broader)
  }

  claim hierarchy.is_closed(found[..done + 1], found)
  claim every tag in before { found.has(tag) }
}

proof fn closed_has_chain(hierarchy: Hierarchy, found: [u32], tag: u32, links: Int) {
  require hierarchy.is_closed(found, found), found.has(tag)
  decreases links

  claim every broader: u32 {
    not hierarchy.leads_within(tag, broader, links) or found.has(broader)
  }

  if links > 0 { closed_has_chain(hierarchy, found, tag, links - 1) }
}

proof fn closed_has_all(hierarchy: Hierarchy, found: [u32], tag: u32) {
  require hierarchy.is_closed(found, found), found.has(tag)

  claim every broader: u32 { not hierarchy.leads_to(tag, broader) or found.has(broader) } by {
    prove every chain: Chain {
      not hierarchy.leads_within(tag, broader, chain.links) or found.has(broader)
    } by {
      closed_has_chain(hierarchy, found, tag, chain.links)
    }
  }
}

// A tag with no links leads only to itself. `blank` is one.
pub proof fn leads_nowhere(hierarchy: Hierarchy, tag: u32) {
  require tag == blank or every broader: u32 { not hierarchy.has_link(tag, broader) }

  claim every broader: u32 { hierarchy.leads_to(tag, broader) == (broader == tag) }

  closed_has_all(hierarchy, [tag], tag)
}

pub proof fn nothing_leads_to_blank(hierarchy: Hierarchy, tag: u32) {
  claim tag == blank or not hierarchy.leads_to(tag, blank)
}

proof fn own_tags_are_given(hierarchy: Hierarchy, written: [u32]) {
  claim every tag in written { tag == blank or hierarchy.gives(written, tag) }
}

proof fn broader_tags_are_given(hierarchy: Hierarchy, written: [u32], tag: u32) {
  require hierarchy.gives(written, tag)

  claim every broader: u32 {
    if hierarchy.has_link(tag, broader) { hierarchy.gives(written, broader) }
  } by {
    if written.first_where(own => hierarchy.leads_to(own, tag)) is some(own) {
      leads_further(hierarchy, own, tag, broader)
    }
  }
}

proof fn closed_has_all_given(hierarchy: Hierarchy, written: [u32], found: [u32]) {
  require hierarchy.is_closed(found, found), every tag in written { tag == blank or found.has(tag) }

  claim every tag: u32 {
    if hierarchy.gives(written, tag) { found.has(tag) }
  } by {
    if written.first_where(own => hierarchy.leads_to(own, tag)) is some(own) {
      if own == blank {
        leads_nowhere(hierarchy, own)
      } else {
        closed_has_all(hierarchy, found, own)
      }
    }
  }
}

// What a Broadener's `is_new` holds during a walk.
spec fn is_noted(is_new: [u8], found: [u32]) -> Bool {
  is_distinct(found) and not found.has(blank) and every tag, flag in is_new {
    flag == Int(tag != blank and not found.any(other => other == tag))
  }
}
