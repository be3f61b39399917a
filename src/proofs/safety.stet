part of safety

// Whether no page that differs between two images is a bundle at or below this entry.
spec fn keeps_bundles(before: Image, after: Image, depth: Int, entry: Free) -> Bool {
  every number: PageNumber {
    block(after, number) == block(before, number)
      or tally(before, number, depth, :bundles, entry) == 0
  }
}

// The same, of any page there.
spec fn keeps_pages(before: Image, after: Image, depth: Int, entry: Free) -> Bool {
  every number: PageNumber {
    block(after, number) == block(before, number)
      or tally(before, number, depth, :bundles, entry)
          + tally(before, number, depth, :singles, entry)
        == 0
  }
}

proof fn same_tally(before: Image, after: Image, number: Int, depth: Int, kind: Kind, entry: Free) {
  require keeps_bundles(before, after, depth, entry)
  decreases max(depth, 0)
  claim tally(after, number, depth, kind, entry) == tally(before, number, depth, kind, entry)

  if entry is :bundle(link) {
    prove tally(before, link.page, depth, :bundles, entry) > 0
    prove page_at(after, link) == page_at(before, link)
    if depth > 0 and page_at(before, link) is some(contents) and contents is not :leaf(_) {
      prove every inner in entries_on(contents) {
        tally(after, number, depth - 1, kind, inner)
          == tally(before, number, depth - 1, kind, inner)
      } by {
        prove keeps_bundles(before, after, depth - 1, inner)
        same_tally(before, after, number, depth - 1, kind, inner)
      }
    }
  }
}

proof fn same_stored(before: Image, after: Image, depth: Int, height: Int, child: Child) {
  require height >= 0, keeps_pages(before, after, depth, entry_for(height, child.link))
  decreases height
  claim sound.of_stored(after, height, child) == sound.of_stored(before, height, child)

  entry = entry_for(height, child.link)
  prove tally(before, child.link.page, depth, :bundles, entry)
      + tally(before, child.link.page, depth, :singles, entry)
    > 0
  prove page_at(after, child.link) == page_at(before, child.link)
  if height > 0
      and page_at(before, child.link) is some(:branch(level, children))
      and level == height {
    prove every i in 0..children.size {
      sound.of_stored(after, height - 1, children[i])
        == sound.of_stored(before, height - 1, children[i])
    } by {
      prove entries_on(:branch(level, children))[i] == entry_for(height - 1, children[i].link)
      prove keeps_pages(before, after, depth - 1, entry_for(height - 1, children[i].link))
      same_stored(before, after, depth - 1, height - 1, children[i])
    }

    flat_map_same(
      children,
      below => sound.of_stored(after, height - 1, below),
      children,
      below => sound.of_stored(before, height - 1, below),
    )
  }
}

spec fn keeps_entries(before: Image, after: Image, depth: Int, entries: [Free]) -> Bool {
  depth >= 0 and every number: PageNumber {
    block(after, number) == block(before, number)
      or Census { image: before, number, depth }.of_kind(:bundles, entries) == 0
  }
}

proof fn same_entries(before: Image, after: Image, number: Int, depth: Int, entries: [Free]) {
  require keeps_entries(before, after, depth, entries)
  claim Census { image: after, number, depth }.of_entries(entries)
    == Census { image: before, number, depth }.of_entries(entries)

  prove every entry in entries {
    Census { image: after, number, depth }.of_entry(entry)
      == Census { image: before, number, depth }.of_entry(entry)
  } by {
    prove every other: PageNumber {
      tally(before, other, depth, :bundles, entry)
        <= Census { image: before, number: other, depth }.of_kind(:bundles, entries)
    }

    same_tally(before, after, number, depth, :singles, entry)
    same_tally(before, after, number, depth, :bundles, entry)
  }
}

// Every new page was either offered by the saved free list or past the end.
pub spec fn takes_free_pages(census: Census, saved: Header, pages: [NewPage]) -> Bool {
  census.of_new(pages)
    <= census.of_kind(:singles, free_entries(saved.free_list))
      + once_if(census.number >= saved.page_count)
}

proof fn saved_survives(
  before: Image,
  after: Image,
  limit: Limit,
  saved: Header,
  pages: [NewPage],
) {
  require uses_each_page_once(before, saved, limit), may_become(before, after, saved, pages)
  require every number: PageNumber {
    takes_free_pages(Census { image: before, number, depth: limit.depth }, saved, pages)
  }

  claim uses_each_page_once(after, saved, limit)
  claim sound.of_root(after, saved.root) == sound.of_root(before, saved.root)

  depth = limit.depth
  prove every number: PageNumber {
    block(after, number) == block(before, number)
      or (Census { image: before, number, depth }.of_entries(tree_entries(saved.root)) == 0
        and Census { image: before, number, depth }.of_kind(:bundles, free_entries(saved.free_list))
          == 0)
  } by {
    prove uses(Census { image: before, number, depth }, saved) == 1
    prove takes_free_pages(Census { image: before, number, depth }, saved, pages)
  }

  prove keeps_entries(before, after, depth, tree_entries(saved.root))
  prove keeps_entries(before, after, depth, free_entries(saved.free_list))
  prove every number: PageNumber { uses(Census { image: after, number, depth }, saved) == 1 } by {
    same_entries(before, after, number, depth, tree_entries(saved.root))
    same_entries(before, after, number, depth, free_entries(saved.free_list))
    prove uses(Census { image: before, number, depth }, saved) == 1
  }

  if saved.root is some(top) {
    entry = entry_for(top.height, top.child.link)
    prove every number: PageNumber {
      Census { image: before, number, depth }.of_entries(tree_entries(saved.root))
        == tally(before, number, depth, :bundles, entry)
          + tally(before, number, depth, :singles, entry)
    }

    same_stored(before, after, depth, top.height, top.child)
  }
}

pub proof fn commit_spares_saved(before: Image, saved: Header, pages: [NewPage]) {
  require is_sound(before, saved)
  require every census: Census {
    if census.image == before and uses(census, saved) == 1 {
      takes_free_pages(census, saved, pages)
    }
  }

  require every new in pages { new.bytes.size == page_size }
  claim are_apart(pages) and spares_saved(before, saved, pages)

  prove every limit: Limit {
    if uses_each_page_once(before, saved, limit) { spares_saved(before, saved, pages) }
  } by {
    prove every after: Image {
      if may_become(before, after, saved, pages) {
        is_sound(after, saved)
          and sound.of_root(after, saved.root) == sound.of_root(before, saved.root)
      }
    } by {
      saved_survives(before, after, limit, saved, pages)
    }
  }

  prove every limit: Limit {
    if uses_each_page_once(before, saved, limit) { are_apart(pages) }
  } by {
    prove every new in pages {
      new.number >= header_pages and pages.count(other => other.number == new.number) == 1
    } by {
      census = Census { image: before, number: new.number, depth: limit.depth }
      prove uses(census, saved) == 1 and takes_free_pages(census, saved, pages)
      prove census.of_new(pages) >= 1
    }
  }
}

pub proof fn empty_is_sound(empty: Header) {
  require empty.root is none, empty.free_list is none, empty.page_count == header_pages
  claim every image: Image { is_sound(image, empty) } by {
    prove uses_each_page_once(image, empty, Limit { depth: 0 })
  }
}
