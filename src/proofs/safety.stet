// The proofs rest on one idea. A page that a commit may change has its one use already, as a header
// or a free page, so nothing that's still needed can lead through it.
part of safety

// Whether no page that differs between two images is a bundle at or below this entry.
spec fn keeps_bundles(before: Image, after: Image, depth: Int, entry: Free) -> Bool {
  every number: PageNumber {
    block(after, number) == block(before, number)
      or tally(before, number, depth, :bundles, entry) == 0
  }
}

// The same, of any page there.
spec fn keeps_pages(before: Image, after: Image, depth: Int, entry: Free) -> Bool {
  every number: PageNumber {
    block(after, number) == block(before, number)
      or tally(before, number, depth, :bundles, entry)
          + tally(before, number, depth, :singles, entry)
        == 0
  }
}

proof fn same_tally(before: Image, after: Image, number: Int, depth: Int, kind: Kind, entry: Free) {
  require keeps_bundles(before, after, depth, entry)
  decreases max(depth, 0)
  claim tally(after, number, depth, kind, entry) == tally(before, number, depth, kind, entry)

  if entry is :bundle(link) {
    if depth > 0 and page_at(before, link) is some(contents) and contents is not :leaf(_) {
      prove every inner in entries_on(contents) {
        tally(after, number, depth - 1, kind, inner)
          == tally(before, number, depth - 1, kind, inner)
      } by {
        same_tally(before, after, number, depth - 1, kind, inner)
      }
    }
  }
}

proof fn same_stored(before: Image, after: Image, depth: Int, height: Int, child: Child) {
  require height >= 0, keeps_pages(before, after, depth, entry_for(height, child.link))
  decreases height
  claim sound.of_stored(after, height, child) == sound.of_stored(before, height, child)

  entry = entry_for(height, child.link)
  prove tally(before, child.link.page, depth, :bundles, entry)
      + tally(before, child.link.page, depth, :singles, entry)
    > 0
  prove page_at(after, child.link) == page_at(before, child.link)
  if height > 0
      and page_at(before, child.link) is some(:branch(level, children))
      and level == height {
    prove every i in 0..children.size {
      sound.of_stored(after, height - 1, children[i])
        == sound.of_stored(before, height - 1, children[i])
    } by {
      same_stored(before, after, depth - 1, height - 1, children[i])
    }

    flat_map_same(
      children,
      below => sound.of_stored(after, height - 1, below),
      children,
      below => sound.of_stored(before, height - 1, below),
    )
  }
}

spec fn keeps_subtree(before: Image, after: Image, depth: Int, tree: Subtree) -> Bool {
  depth >= 0 and every number: PageNumber {
    block(after, number) == block(before, number)
      or Census { image: before, number, depth }.of_subtree(tree) == 0
  }
}

proof fn same_subtree(before: Image, after: Image, number: Int, depth: Int, tree: Subtree) {
  require keeps_subtree(before, after, depth, tree)
  claim sound.of_subtree(after, tree) == sound.of_subtree(before, tree)
  claim Census { image: after, number, depth }.of_subtree(tree)
    == Census { image: before, number, depth }.of_subtree(tree)

  if tree.body is :stored(link) {
    entry = entry_for(tree.height, link)

    same_stored(before, after, depth, tree.height, Child { link, samples: tree.samples })
    same_tally(before, after, number, depth, :singles, entry)
    same_tally(before, after, number, depth, :bundles, entry)
  }

  if tree.body is :loaded(:branch(children)) {
    prove every child in children {
      sound.of_subtree(after, child) == sound.of_subtree(before, child)
        and Census { image: after, number, depth }.of_subtree(child)
          == Census { image: before, number, depth }.of_subtree(child)
    } by {
      same_subtree(before, after, number, depth, child)
    }
  }
}

spec fn keeps_entries(before: Image, after: Image, depth: Int, entries: [Free]) -> Bool {
  depth >= 0 and every number: PageNumber {
    block(after, number) == block(before, number)
      or Census { image: before, number, depth }.of_kind(:bundles, entries) == 0
  }
}

proof fn same_entries(before: Image, after: Image, number: Int, depth: Int, entries: [Free]) {
  require keeps_entries(before, after, depth, entries)
  claim Census { image: after, number, depth }.of_entries(entries)
    == Census { image: before, number, depth }.of_entries(entries)

  prove every entry in entries {
    Census { image: after, number, depth }.of_entry(entry)
      == Census { image: before, number, depth }.of_entry(entry)
  } by {
    same_tally(before, after, number, depth, :singles, entry)
    same_tally(before, after, number, depth, :bundles, entry)
  }
}

// Every new page was either offered by the saved free list or past the end.
pub spec fn takes_free_pages(census: Census, saved: Header, pages: [NewPage]) -> Bool {
  census.of_new(pages)
    <= census.of_kind(:singles, free_entries(saved.free_list))
      + once_if(census.number >= saved.page_count)
}

proof fn saved_survives(
  before: Image,
  after: Image,
  limit: Limit,
  saved: Header,
  pages: [NewPage],
) {
  require uses_each_page_once(before, saved, limit), may_become(before, after, saved, pages)
  require every number: PageNumber {
    takes_free_pages(Census { image: before, number, depth: limit.depth }, saved, pages)
  }

  claim uses_each_page_once(after, saved, limit)
  claim sound.of_root(after, saved.root) == sound.of_root(before, saved.root)

  depth = limit.depth
  prove every number: PageNumber {
    block(after, number) == block(before, number)
      or (Census { image: before, number, depth }.of_entries(tree_entries(saved.root)) == 0
        and Census { image: before, number, depth }.of_kind(:bundles, free_entries(saved.free_list))
          == 0)
  }

  prove keeps_entries(before, after, depth, free_entries(saved.free_list))
  prove every number: PageNumber { uses(Census { image: after, number, depth }, saved) == 1 } by {
    same_entries(before, after, number, depth, tree_entries(saved.root))
  }

  if saved.root is some(top) { same_stored(before, after, depth, top.height, top.child) }
}

pub proof fn commit_spares_saved(before: Image, saved: Header, pages: [NewPage]) {
  require is_intact(before, saved)
  require every census: Census {
    if census.image == before and uses(census, saved) == 1 {
      takes_free_pages(census, saved, pages)
    }
  }

  require every new in pages { new.bytes.size == page_size }
  claim are_apart(pages) and spares_saved(before, saved, pages)

  prove every limit: Limit {
    if uses_each_page_once(before, saved, limit) { spares_saved(before, saved, pages) }
  } by {
    prove every after: Image {
      if may_become(before, after, saved, pages) {
        is_intact(after, saved)
          and sound.of_root(after, saved.root) == sound.of_root(before, saved.root)
      }
    } by {
      saved_survives(before, after, limit, saved, pages)
    }
  }
}

pub proof fn empty_is_intact(empty: Header) {
  require empty.root is none, empty.free_list is none, empty.page_count == header_pages
  claim every image: Image { is_intact(image, empty) } by {
    prove uses_each_page_once(image, empty, Limit { depth: 0 })
  }
}

// The page has one use in a finished draft, whose tree and free entries are still in memory. If it
// was past the saved header's last page, it's not needed to reach anything that's stored.
pub spec fn is_accounted(
  census: Census,
  saved: Header,
  tree: Subtree?,
  entries: [Free],
  pages: [NewPage],
  next: Header,
) -> Bool {
  once_if(census.number < header_pages)
        + census.of_tree(tree)
        + census.of_entries(entries)
        + census.of_new(pages)
        + once_if(census.number >= next.page_count)
      == 1
    and (census.number < saved.page_count
      or census.of_tree(tree) + census.of_kind(:bundles, entries) == 0)
}

// How much further down a commit can put a page: below the tallest tree, or all of its new pages.
spec fn added_depth(pages: [NewPage]) -> Int { 62 + pages.size }

// The next header leads to that tree, those entries and the new pages, and to nothing else.
pub spec fn is_laid_out(
  census: Census,
  tree: Subtree?,
  entries: [Free],
  pages: [NewPage],
  next: Header,
) -> Bool {
  usage.is_kept(
    census.of_tree(tree) + census.of_entries(entries) + census.of_new(pages),
    census.deeper(added_depth(pages)).of_entries(tree_entries(next.root))
      + census.deeper(added_depth(pages)).of_entries(free_entries(next.free_list)),
  )
}

proof fn next_is_intact(
  before: Image,
  after: Image,
  limit: Limit,
  saved: Header,
  tree: Subtree?,
  entries: [Free],
  pages: [NewPage],
  next: Header,
) {
  require may_become(before, after, saved, pages)
  require every number: PageNumber {
    is_accounted(
      Census { image: before, number, depth: limit.depth },
      saved,
      tree,
      entries,
      pages,
      next,
    )
  }

  require every number: PageNumber {
    is_laid_out(Census { image: after, number, depth: limit.depth }, tree, entries, pages, next)
  }

  claim uses_each_page_once(after, next, Limit { depth: limit.depth + added_depth(pages) })
  claim sound.of_tree(after, tree) == sound.of_tree(before, tree)
  claim header.is_proper(next)

  depth = limit.depth
  prove every number: PageNumber {
    block(after, number) == block(before, number)
      or Census { image: before, number, depth }.of_tree(tree)
          + Census { image: before, number, depth }.of_kind(:bundles, entries)
        == 0
  } by {
    prove is_accounted(Census { image: before, number, depth }, saved, tree, entries, pages, next)
  }

  prove keeps_entries(before, after, depth, entries)
  if tree is some(root) { prove keeps_subtree(before, after, depth, root) }

  prove every number: PageNumber {
    uses(Census { image: after, number, depth: depth + added_depth(pages) }, next) == 1
  } by {
    same_entries(before, after, number, depth, entries)
    if tree is some(root) { same_subtree(before, after, number, depth, root) }
    prove is_laid_out(Census { image: after, number, depth }, tree, entries, pages, next)
  }
}

pub proof fn commit_leads_to(
  before: Image,
  saved: Header,
  tree: Subtree?,
  entries: [Free],
  pages: [NewPage],
  next: Header,
) {
  require is_intact(before, saved), is_playable(sound.of_tree(before, tree))
  require every census: Census {
    if census.image == before and uses(census, saved) == 1 {
      is_accounted(census, saved, tree, entries, pages, next)
    }
  }

  require every census: Census {
    if has_pages(census.image, pages) { is_laid_out(census, tree, entries, pages, next) }
  }

  require every after: Image {
    if has_pages(after, pages) {
      sound.of_root(after, next.root) == sound.of_tree(after, tree)
    }
  }

  claim leads_to(before, saved, pages, next, sound.of_tree(before, tree))

  prove every limit: Limit {
    if uses_each_page_once(before, saved, limit) {
      leads_to(before, saved, pages, next, sound.of_tree(before, tree))
    }
  } by {
    prove every after: Image {
      if may_become(before, after, saved, pages) and has_pages(after, pages) {
        is_intact(after, next)
          and sound.of_root(after, next.root) == sound.of_tree(before, tree)
          and header.is_proper(next)
      }
    } by {
      next_is_intact(before, after, limit, saved, tree, entries, pages, next)
    }
  }
}

// A finished draft is laid out as it should be if its tree and its free list each are.
pub proof fn both_laid_out(
  tree: Subtree?,
  tree_pages: [NewPage],
  entries: [Free],
  pages: [NewPage],
  next: Header,
) {
  require tree_pages.is_prefix_of(pages)
  claim every image: Image {
    if has_pages(image, pages) { has_pages(image, tree_pages) }
  }

  claim every census: Census {
    if usage.is_kept(
      census.of_tree(tree) + census.of_new(tree_pages),
      census.deeper(tree?.height else 0).of_entries(tree_entries(next.root)),
    )
        and usage.is_kept(
          census.of_entries(entries) + census.of_new(pages) - census.of_new(tree_pages),
          census.deeper(pages.size - tree_pages.size).of_entries(free_entries(next.free_list)),
        ) {
      is_laid_out(census, tree, entries, pages, next)
    }
  } by {
    depth = census.depth + added_depth(pages)
    usage.deeper_is_same(census.deeper(tree?.height else 0), depth, tree_entries(next.root))
    usage.deeper_is_same(
      census.deeper(pages.size - tree_pages.size),
      depth,
      free_entries(next.free_list),
    )
  }
}
