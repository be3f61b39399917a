// Checks a whole file. `node.read` checks each node against its parent, and this adds the rules
// that need a view of every page.
import io
import ./clips { Length }
import ./free_space
import ./header { Steps, header_pages }
import ./node { Node, Subtree }
import ./page { Entry, Height, Link, PageNumber, Root, Step }
import ./stacks
import ./store { Damage, Store }

pub data Report {
  samples: Int = 0,
  clips: Int = 0,
  levels: Int = 0,
  tree_pages: Int = 0,
  free_pages: Int = 0,
  history_pages: Int = 0,
}

type Checker { file: Store, is_seen: List<Bool>, report: Report = Report {} }

// A node's place in a tree, with all that it has to satisfy there.
data Place { link: Link, height: Height, samples: Length, min_rows: Int }

fn Place.new(tree: Subtree, min_rows: Int) -> Place {
  :stored(link) = tree.body else panic("only an edit loads nodes")
  Place { link, height: tree.height, samples: tree.samples, min_rows }
}

fn Place.of_root(root: Root) -> Place {
  Place(Subtree.of_root(root), if root.height == 0 { 1 } else { 2 })
}

// Fails with the first damage that it finds. It changes nothing.
pub fn check(path: Path) -> Report {
  claim never uses io.File.write_at

  file = store.open_to_read(path)
  file.check_size()

  // This isn't damage, and it's said at once, so that damage elsewhere doesn't hide it.
  if file.has_unreadable_copy {
    Log.line("timeline: one copy of the header can't be read; the next edit rewrites it")
  }

  saved = file.header
  var checker = Checker { file, is_seen: List.filled(saved.page_count, false) }
  if saved.root is some(root) {
    checker.report.samples = root.child.samples
    checker.report.levels = root.height + 1
    checker.visit_tree(Place.of_root(root))
  }

  if saved.free_list is some(top) { checker.visit_free_space(top) }
  if saved.history.undo is some(steps) { checker.visit_stack(steps) }
  if saved.history.redo is some(steps) { checker.visit_stack(steps) }
  for number in header_pages..saved.page_count {
    if not checker.is_seen[number] { fail Damage.at_page(number, :lost) }
  }

  checker.report
}

fn Checker.visit_tree(edit self, place: Place) {
  @mark_seen(place.link.page)
  contents = @read_node(place)
  @report.tree_pages += 1
  if contents is :leaf(rows) { @report.clips += rows.size }
  for child in @places_in(contents) { @visit_tree(child) }
}

fn Checker.read_node(edit self, place: Place) -> Node {
  contents = node.read(edit @file, place.link, place.height, place.samples)
  if contents.rows() < place.min_rows { fail Damage.at_page(place.link.page, :underfull) }
  contents
}

fn Checker.places_in(self, contents: Node) -> List<Place> {
  :branch(children) = contents else return []
  children.map(child => Place(child, @file.header.fanout / 2))
}

fn Checker.visit_free_space(edit self, top: Link) {
  @each_page(top, (edit checker, number) => {
    checker.mark_seen(number)
    checker.report.free_pages += 1
  })
}

// Visits a bundle's pages. A list may be a long chain, so this doesn't recurse.
fn Checker.each_page(edit self, top: Link, visit: fn(edit Checker, PageNumber) fails Damage) {
  var pending: List<Entry> = [:bundle(top)]
  while pending.pop() is some(entry) {
    match entry {
      :single(number) => visit(edit self, number)
      :bundle(link) => {
        visit(edit self, link.page)
        pending.append(free_space.open_bundle(edit @file, link))
      }
    }
  }
}

fn Checker.visit_stack(edit self, saved: Steps) {
  @mark_held(saved.link.page)
  stack = stacks.read(edit @file, saved)
  var steps = copy stack.far
  for run in stack.runs {
    @mark_held(run.page)
    steps.append(stacks.read_run(edit @file, run))
  }

  steps.extend(stack.near)
  var from = @file.header.root
  for step in reverse steps {
    @visit_step(from, step)
    from = step.root
  }
}

// Checks a step from a version that has been checked. That version and the list that's held must
// have the same pages as the step's own version and its other list.
fn Checker.visit_step(edit self, from: Root?, step: Step) {
  var before = Set<PageNumber>(), after = Set<PageNumber>()
  @each_page(step.held, (edit checker, number) => {
    checker.mark_held(number)
    before.add(number)
  })

  @each_page(step.other, (edit _, number) => add_once(edit after, number))
  @compare_trees(from, step.root, edit before, edit after)
  for number in after {
    if not before.has(number) { fail Damage.at_page(number, :not_held) }
  }

  for number in before {
    if not after.has(number) { fail Damage.at_page(number, :lost) }
  }
}

// Adds each tree's pages to its set, and checks those of the second. It goes down both a level at
// a time, so it can leave out the subtrees that they share without reading them.
fn Checker.compare_trees(
  edit self,
  from: Root?,
  to: Root?,
  edit before: Set<PageNumber>,
  edit after: Set<PageNumber>,
) {
  var leaving = Set<Place>(), arriving = List<Place>()
  for height in reverse 0..=max(from?.height else 0, to?.height else 0) {
    if from is some(root) and root.height == height { leaving.add(Place.of_root(root)) }
    if to is some(root) and root.height == height { arriving.push(Place.of_root(root)) }
    for place in replace(edit arriving, []) {
      if leaving.swap_remove(place) { continue }
      add_once(edit after, place.link.page)
      arriving.append(@places_in(@read_node(place)))
    }

    for place in replace(edit leaving, Set()) {
      before.add(place.link.page)
      if height > 0 { leaving.extend(@places_in(@read_node(place))) }
    }
  }
}

fn add_once(edit pages: Set<PageNumber>, number: PageNumber) {
  if pages.has(number) { fail Damage.at_page(number, :used_twice) }
  pages.add(number)
}

fn Checker.mark_held(edit self, number: PageNumber) {
  @mark_seen(number)
  @report.history_pages += 1
}

fn Checker.mark_seen(edit self, number: PageNumber) {
  @file.check_number(number)
  if @is_seen[number] { fail Damage.at_page(number, :used_twice) }
  @is_seen[number] = true
}
