import system { FakeDisk }
import ./header { Header }
import ./page { Page }
import ./store { NewPage }

with Fs, Disk, FileInfo, FileControl = FakeDisk.new()

fn child(edit pages: List<NewPage>, contents: Page, samples: Length) -> Child {
  new = NewPage { number: 2 + pages.size, bytes: page.encode(contents) }
  pages.push(new)
  Child { link: Link { page: new.number, checksum: page.checksum(new.bytes) }, samples }
}

fn clip(recording: Int, length: Int) -> Clip { Clip { recording, start: 100, length } }

// Saves a root over two leaves, on pages 2 and 3. The root says that the second has 7 samples.
fn save_tree(second: Page) -> Subtree {
  var pages = List<NewPage>()
  left = child(edit pages, :leaf([clip(1, 2), clip(2, 3)]), 5)
  right = child(edit pages, second, 7)
  root = Root { height: 1, child: child(edit pages, :branch(1, [left, right]), 12) }
  store.create("t", 4)
  _ = store.open_to_edit("t").commit(pages, Header { fanout: 4, edits: 1, page_count: 5, root })
  Subtree.of_root(root)
}

test "a position is found on either side of the boundary between two leaves" {
  tree = save_tree(:leaf([clip(3, 1), clip(4, 6)]))
  var file = store.open_to_read("t")
  expect tree.source_at(edit file, 4) == Source { recording: 2, sample: 102 }
  expect tree.source_at(edit file, 5) == Source { recording: 3, sample: 100 }
  expect tree.source_at(edit file, 11) == Source { recording: 4, sample: 105 }
  expect file.pages_read == 2 + 3 * 2

  var found = List<Clip>()
  tree.collect_clips(edit file, edit found)
  expect found == [clip(1, 2), clip(2, 3), clip(3, 1), clip(4, 6)]
}

fn fault_in(second: Page) -> store.Fault? {
  tree = save_tree(second)
  var file = store.open_to_read("t")
  _ = tree.source_at(edit file, 5) catch Damage.at_page(3, fault) { return fault }
  none
}

test "a page whose samples don't add up to its parent's total is refused" {
  huge = clip(3, clips.max_samples - 100)
  expect fault_in(:leaf(each([clip(3, 6), clip(4, 2)], [huge, huge]))) == :wrong_total
}

test "a page of the wrong kind is refused" { expect fault_in(:list([:single(2)])) == :misplaced }

test "a node is read at its own height, and refused at any other" {
  var pages = List<NewPage>()
  (height, expected) = (each(0..=2), each(0..=3))
  below = child(edit pages, :leaf([clip(1, 7)]), 7)
  top = if height == 0 { below } else { child(edit pages, :branch(height, [below]), 7) }
  store.create("t", 4)
  _ = store.open_to_edit("t")
    .commit(pages, Header { fanout: 4, edits: 1, page_count: 2 + pages.size })

  var file = store.open_to_read("t")
  if height == expected {
    expect read(edit file, top.link, expected, 7) succeeds
  } else {
    expect read(edit file, top.link, expected, 7) fails Damage.at_page(_, :misplaced)
  }
}

test "a page with more rows than the file allows is refused" {
  expect fault_in(:leaf(List.filled(7, clip(3, 1)))) == :overfull
}
