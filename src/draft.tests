import system { FakeDisk }
import ./checker
import ./store { Damage }

with Fs, Disk, FileInfo, FileControl = FakeDisk.new()

// Commits this many pages that nothing uses, and frees them.
fn commit_free_pages(count: Int) {
  var next = Draft(store.open_to_edit("t"))
  for _ in 0..count { next.release(:single(next.add(:list([:single(2)])).page)) }

  sealed = next.seal(none, History {}, next.file.header.edits + 1)
  _ = next.commit(sealed)
}

fn is_all_free() -> Bool {
  checker.check("t").free_pages == Fs.files["t"].size / page.page_size - 2
}

test "no page is lost where the free list just fills one page or two" {
  store.create("t", 4)
  commit_free_pages(each(168, 169, 170, 171, 172, 338, 339, 340, 341))
  expect is_all_free()

  for count in [0, 1, 2, 169, 170, 171, 0] {
    commit_free_pages(count)
    expect is_all_free()
  }
}

test "either list of a pair frees its entries and both lists, where they just fill their pages" {
  store.create("t", 4)
  var next = Draft(store.open_to_edit("t"))
  (first_size, second_size) = (each(0, 168, 169, 170, 338), each(0, 168, 169, 170, 338))
  for _ in 0..first_size + second_size { _ = next.add(:list([:single(2)])) }
  added = next.added()
  (first, second) = next.add_list_pair(added[..first_size], added[first_size..])
  (top, rest) = each((first, added[first_size..]), (second, added[..first_size]))
  next.release(:bundle(top))
  for entry in rest { next.release(entry) }
  sealed = next.seal(none, History {}, 1)
  _ = next.commit(sealed)
  expect is_all_free()
}

test "a free list that offers a header, or a page past the end, is refused" {
  store.create("t", 4)
  stray = each(0, 1, 3, 4)
  var first = Draft(store.open_to_edit("t"))
  first.release(:single(stray))
  sealed = first.seal(none, History {}, 1)
  _ = first.commit(sealed)

  // The file has three pages: the two headers, and the list.
  before = copy Fs.files["t"]
  expect commit_free_pages(1) fails Damage.at_page(stray, :outside)
  expect Fs.files["t"] == before
}
