// The proofs rest on one idea. A page that a commit may change has its one use already, as a header
// or a free page, so nothing that's still needed can lead through it.
part of safety

// Whether no page that differs between two images is a bundle at or below this entry.
spec fn keeps_bundles(before: Image, after: Image, depth: Int, entry: Entry) -> Bool {
  every number: PageNumber {
    block(after, number) == block(before, number)
      or tally(before, number, depth, :bundles, entry) == 0
  }
}

// The same, of any page there.
spec fn keeps_pages(before: Image, after: Image, depth: Int, entry: Entry) -> Bool {
  every number: PageNumber {
    block(after, number) == block(before, number)
      or tally(before, number, depth, :bundles, entry)
          + tally(before, number, depth, :singles, entry)
        == 0
  }
}

proof fn same_tally(
  before: Image,
  after: Image,
  number: Int,
  depth: Int,
  kind: Kind,
  entry: Entry,
) {
  require keeps_bundles(before, after, depth, entry)
  decreases max(depth, 0)
  claim tally(after, number, depth, kind, entry) == tally(before, number, depth, kind, entry)

  if entry is :bundle(link) {
    if depth > 0 and page_at(before, link) is some(contents) and contents is not :leaf(_) {
      prove every inner in entries_on(contents) {
        tally(after, number, depth - 1, kind, inner)
          == tally(before, number, depth - 1, kind, inner)
      } by {
        same_tally(before, after, number, depth - 1, kind, inner)
      }
    }
  }
}

proof fn same_stored(before: Image, after: Image, depth: Int, height: Int, child: Child) {
  require height >= 0, keeps_pages(before, after, depth, entry_for(height, child.link))
  decreases height
  claim sound.of_stored(after, height, child) == sound.of_stored(before, height, child)

  entry = entry_for(height, child.link)
  prove tally(before, child.link.page, depth, :bundles, entry)
      + tally(before, child.link.page, depth, :singles, entry)
    > 0
  prove page_at(after, child.link) == page_at(before, child.link)
  if height > 0
      and page_at(before, child.link) is some(:branch(level, children))
      and level == height {
    prove every i in 0..children.size {
      sound.of_stored(after, height - 1, children[i])
        == sound.of_stored(before, height - 1, children[i])
    } by {
      same_stored(before, after, depth - 1, height - 1, children[i])
    }

    flat_map_same(
      children,
      below => sound.of_stored(after, height - 1, below),
      children,
      below => sound.of_stored(before, height - 1, below),
    )
  }
}

spec fn keeps_subtree(before: Image, after: Image, depth: Int, tree: Subtree) -> Bool {
  depth >= 0 and every number: PageNumber {
    block(after, number) == block(before, number)
      or Census { image: before, number, depth }.of_subtree(tree) == 0
  }
}

proof fn same_subtree(before: Image, after: Image, number: Int, depth: Int, tree: Subtree) {
  require keeps_subtree(before, after, depth, tree)
  claim sound.of_subtree(after, tree) == sound.of_subtree(before, tree)
  claim Census { image: after, number, depth }.of_subtree(tree)
    == Census { image: before, number, depth }.of_subtree(tree)

  if tree.body is :stored(link) {
    entry = entry_for(tree.height, link)

    same_stored(before, after, depth, tree.height, Child { link, samples: tree.samples })
    same_tally(before, after, number, depth, :singles, entry)
    same_tally(before, after, number, depth, :bundles, entry)
  }

  if tree.body is :loaded(:branch(children)) {
    prove every child in children {
      sound.of_subtree(after, child) == sound.of_subtree(before, child)
        and Census { image: after, number, depth }.of_subtree(child)
          == Census { image: before, number, depth }.of_subtree(child)
    } by {
      same_subtree(before, after, number, depth, child)
    }
  }
}

spec fn keeps_entries(before: Image, after: Image, depth: Int, entries: [Entry]) -> Bool {
  depth >= 0 and every number: PageNumber {
    block(after, number) == block(before, number)
      or Census { image: before, number, depth }.of_kind(:bundles, entries) == 0
  }
}

proof fn same_entries(before: Image, after: Image, number: Int, depth: Int, entries: [Entry]) {
  require keeps_entries(before, after, depth, entries)
  claim Census { image: after, number, depth }.of_entries(entries)
    == Census { image: before, number, depth }.of_entries(entries)

  prove every entry in entries {
    Census { image: after, number, depth }.of_entry(entry)
      == Census { image: before, number, depth }.of_entry(entry)
  } by {
    same_tally(before, after, number, depth, :singles, entry)
    same_tally(before, after, number, depth, :bundles, entry)
  }
}

proof fn same_clips(before: Image, after: Image, depth: Int, height: Int, link: Link) {
  require height >= 0, keeps_pages(before, after, depth, entry_for(height, link))
  decreases height
  claim clips_at(after, height, link) == clips_at(before, height, link)

  entry = entry_for(height, link)
  prove tally(before, link.page, depth, :bundles, entry)
      + tally(before, link.page, depth, :singles, entry)
    > 0
  if height > 0 and page_at(before, link) is some(:branch(level, children)) and level == height {
    prove every i in 0..children.size {
      clips_at(after, height - 1, children[i].link)
        == clips_at(before, height - 1, children[i].link)
    } by {
      same_clips(before, after, depth - 1, height - 1, children[i].link)
    }
  }
}

// A file before and after some of its pages have changed.
spec data Change { before: Image, after: Image, limit: Limit }

spec fn Change.was(self, number: Int) -> Census {
  Census { image: @before, number, depth: @limit.depth }
}

spec fn Change.now(self, number: Int) -> Census {
  Census { image: @after, number, depth: @limit.depth }
}

spec fn Change.skips(self, number: Int) -> Bool { block(@after, number) == block(@before, number) }

// Whether no page at or below these entries has changed.
spec fn Change.spares(self, entries: [Entry]) -> Bool {
  every number: PageNumber { @skips(number) or @was(number).of_entries(entries) == 0 }
}

proof fn same_counts(change: Change, entries: [Entry]) {
  require change.spares(entries)
  claim every number: PageNumber {
    change.now(number).of_entries(entries) == change.was(number).of_entries(entries)
  } by {
    same_entries(change.before, change.after, number, change.limit.depth, entries)
  }
}

proof fn same_root(change: Change, root: Root?) {
  require change.spares(tree_entries(root))
  claim sound.of_root(change.after, root) == sound.of_root(change.before, root)
  claim clips_of(change.after, root) == clips_of(change.before, root)

  if root is some(top) {
    same_stored(change.before, change.after, change.limit.depth, top.height, top.child)
    same_clips(change.before, change.after, change.limit.depth, top.height, top.child.link)
  }
}

// Every new page was either offered by the saved free list or past the end.
pub spec fn takes_free_pages(census: Census, saved: Header, pages: [NewPage]) -> Bool {
  census.of_new(pages)
    <= census.of_kind(:singles, free_entries(saved.free_list))
      + once_if(census.number >= saved.page_count)
}

proof fn versions_are_spared(change: Change, saved: Header, pages: [NewPage]) {
  require uses_each_page_once(change.before, saved, change.limit)
  require may_become(change.before, change.after, saved, pages)
  require every number: PageNumber { takes_free_pages(change.was(number), saved, pages) }
  claim change.spares(tree_entries(saved.root))
  claim change.spares(history_entries(saved.history.undo))
  claim change.spares(history_entries(saved.history.redo))
  claim keeps_entries(
    change.before,
    change.after,
    change.limit.depth,
    free_entries(saved.free_list),
  )

  prove every number: PageNumber {
    change.skips(number)
      or change.was(number).of_versions(saved)
          + change.was(number).of_kind(:bundles, free_entries(saved.free_list))
        == 0
  }
}

proof fn saved_survives(change: Change, saved: Header, pages: [NewPage]) {
  require is_whole(change.before, saved, change.limit)
  require may_become(change.before, change.after, saved, pages)
  require every number: PageNumber { takes_free_pages(change.was(number), saved, pages) }
  claim is_whole(change.after, saved, change.limit)
  claim sound.of_root(change.after, saved.root) == sound.of_root(change.before, saved.root)
  claim versions_of(change.after, saved) == versions_of(change.before, saved)

  versions_are_spared(change, saved, pages)
  same_root(change, saved.root)
  steps_survive(change, saved.root, saved.history.undo)
  steps_survive(change, saved.root, saved.history.redo)
  same_counts(change, tree_entries(saved.root))
  same_counts(change, history_entries(saved.history.undo))
  same_counts(change, history_entries(saved.history.redo))
  prove every number: PageNumber { uses(change.now(number), saved) == 1 } by {
    same_entries(
      change.before,
      change.after,
      number,
      change.limit.depth,
      free_entries(saved.free_list),
    )
  }
}

proof fn commit_spares_saved(before: Image, saved: Header, pages: [NewPage]) {
  require is_intact(before, saved)
  require every census: Census {
    if census.image == before and uses(census, saved) == 1 {
      takes_free_pages(census, saved, pages)
    }
  }

  require every new in pages { new.bytes.size == page_size }
  claim are_apart(pages) and spares_saved(before, saved, pages)

  prove every limit: Limit {
    if is_whole(before, saved, limit) { spares_saved(before, saved, pages) }
  } by {
    prove every after: Image {
      if may_become(before, after, saved, pages) {
        is_intact(after, saved)
          and sound.of_root(after, saved.root) == sound.of_root(before, saved.root)
          and versions_of(after, saved) == versions_of(before, saved)
      }
    } by {
      saved_survives(Change { before, after, limit }, saved, pages)
    }
  }
}

pub proof fn empty_is_intact(empty: Header) {
  require empty.root is none, empty.free_list is none, empty.page_count == header_pages
  require empty.history.undo is none, empty.history.redo is none
  claim every image: Image { is_intact(image, empty) } by {
    prove is_whole(image, empty, Limit { depth: 0 })
  }
}
