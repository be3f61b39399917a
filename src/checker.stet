// Checks a whole file. `node.read` checks each node against its parent, and this adds the rules
// that need a view of every page.
import io
import ./free_space
import ./header { header_pages }
import ./node { Subtree }
import ./page { Free, Link, PageNumber }
import ./store { Damage, Store }

pub data Report {
  samples: Int = 0,
  clips: Int = 0,
  levels: Int = 0,
  tree_pages: Int = 0,
  free_pages: Int = 0,
  history_pages: Int = 0,
}

type Checker { file: Store, is_seen: List<Bool>, report: Report = Report {} }

// Fails with the first damage that it finds. It changes nothing.
pub fn check(path: Path) -> Report {
  claim never uses io.File.write_at

  file = store.open_to_read(path)

  // This isn't damage, and it's said at once, so that damage elsewhere doesn't hide it.
  if file.has_unreadable_copy {
    Log.line("timeline: one copy of the header can't be read; the next edit rewrites it")
  }

  saved = file.header
  var checker = Checker { file, is_seen: List.filled(saved.page_count, false) }
  if saved.root is some(root) {
    checker.report.samples = root.child.samples
    checker.report.levels = root.height + 1
    checker.visit_tree(Subtree.of_root(root), if root.height == 0 { 1 } else { 2 })
  }

  if saved.free_list is some(top) { checker.report.free_pages = checker.visit_bundle(top) }
  for stack in [saved.history.undo, saved.history.redo] {
    if stack is some(steps) {
      checker.report.history_pages += checker.visit_bundle(steps.link)
    }
  }

  for number in header_pages..saved.page_count {
    if not checker.is_seen[number] { fail Damage.at_page(number, :lost) }
  }

  checker.report
}

fn Checker.visit_tree(edit self, tree: Subtree, min_rows: Int) {
  :stored(link) = tree.body else panic("only an edit loads nodes")
  @mark_seen(link.page)
  contents = node.read(edit @file, link, tree.height, tree.samples)
  if contents.rows() < min_rows { fail Damage.at_page(link.page, :underfull) }

  @report.tree_pages += 1
  match contents {
    :leaf(rows) => @report.clips += rows.size
    :branch(children) => for child in children { @visit_tree(child, @file.header.fanout / 2) }
  }
}

// Returns the number of pages. A list may be a long chain, so this doesn't recurse.
fn Checker.visit_bundle(edit self, top: Link) -> Int {
  var pending: List<Free> = [:bundle(top)], count = 0
  while pending.pop() is some(entry) {
    count += 1
    match entry {
      :single(number) => @mark_seen(number)
      :bundle(link) => {
        @mark_seen(link.page)
        pending.append(free_space.open_bundle(edit @file, link))
      }
    }
  }

  count
}

fn Checker.mark_seen(edit self, number: PageNumber) {
  @file.check_number(number)
  if @is_seen[number] { fail Damage.at_page(number, :used_twice) }
  @is_seen[number] = true
}
