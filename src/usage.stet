// Counts the uses of each page of a file. Only claims use this.
//
// A stored subtree is counted as the entry that would free it, so one count serves for the tree and
// the free list. A leaf is then a single page, and a branch is a bundle.
part proofs/usage

import ./header { Header, Steps, header_pages }
import ./image { Image, page_at }
import ./node { Node, Subtree }
import ./page { Child, Entry, Height, Link, Page, PageNumber, Root, Stack, Step, max_height }
import ./store { NewPage }

// A count of the uses of page `number`. The links in a damaged file could go round in a circle, so
// it follows them only `depth` deep.
pub spec data Census { image: Image, number: Int, depth: Int } where depth >= 0

pub spec type Kind = singles | bundles

// The count for a bundle that's unreadable or too deep, which is more than an intact file can have.
const too_many = 2

pub spec fn once_if(condition: Bool) -> Int {
  if condition { 1 } else { 0 }
}

// Whether a step left a page with as many uses as it had. Nothing is claimed if it had too many.
pub spec fn is_kept(before: Int, after: Int) -> Bool { before >= too_many or after == before }

pub spec fn entry_for(height: Int, link: Link) -> Entry {
  if height == 0 { :single(link.page) } else { :bundle(link) }
}

pub spec fn entries_on(contents: Page) -> List<Entry> {
  match contents {
    :leaf(_) => []
    :branch(height, children) => children.map(child => entry_for(height - 1, child.link))
    :list(entries) => entries
    :stack(stack) => stack_entries(stack)
  }
}

pub spec fn stack_entries(stack: Stack) -> List<Entry> {
  step_entries(stack.far) + run_entries(stack.runs) + step_entries(stack.near)
}

pub spec fn step_entries(steps: [Step]) -> List<Entry> { steps.map(step => :bundle(step.held)) }

pub spec fn run_entries(runs: [Link]) -> List<Entry> { runs.map(run => :bundle(run)) }

// How often the page is an entry of this kind, at or below `entry`.
pub spec fn tally(image: Image, number: Int, depth: Int, kind: Kind, entry: Entry) -> Int {
  decreases max(depth, 0)
  claim result >= 0

  match entry {
    :single(own) => once_if(kind == :singles and own == number)
    :bundle(link) => {
      contents = page_at(image, link) else return too_many
      if depth <= 0 or contents is :leaf(_) { return too_many }
      once_if(kind == :bundles and link.page == number)
        + entries_on(contents).sum(inner => tally(image, number, depth - 1, kind, inner))
    }
  }
}

pub spec fn Census.of_kind(self, kind: Kind, entries: [Entry]) -> Int {
  claim result >= 0

  entries.sum(entry => tally(@image, @number, @depth, kind, entry))
}

pub spec fn Census.of_entry(self, entry: Entry) -> Int {
  claim result >= 0

  tally(@image, @number, @depth, :singles, entry) + tally(@image, @number, @depth, :bundles, entry)
}

pub spec fn Census.of_entries(self, entries: [Entry]) -> Int {
  claim result == @of_kind(:singles, entries) + @of_kind(:bundles, entries)

  entries.sum(entry => @of_entry(entry))
}

pub spec fn Census.of_page_number(self, number: Int) -> Int { once_if(number == @number) }

// The pages that a tree in memory still has in the file. A node that's loaded has given up its own.
pub spec fn Census.of_subtree(self, tree: Subtree) -> Int {
  claim result >= 0

  match tree.body {
    :stored(link) => @of_entry(entry_for(tree.height, link))
    :loaded(:leaf(_)) => 0
    :loaded(:branch(children)) => children.sum(child => @of_subtree(child))
  }
}

pub spec fn Census.of_children(self, children: [Subtree]) -> Int {
  claim result >= 0

  children.sum(child => @of_subtree(child))
}

pub spec fn Census.of_node(self, contents: Node) -> Int {
  if contents is :branch(children) { @of_children(children) } else { 0 }
}

pub spec fn Census.of_tree(self, tree: Subtree?) -> Int {
  if tree is some(root) { @of_subtree(root) } else { 0 }
}

// The pages of the tree and of the history.
pub spec fn Census.of_versions(self, saved: Header) -> Int {
  @of_entries(tree_entries(saved.root))
    + @of_entries(history_entries(saved.history.undo))
    + @of_entries(history_entries(saved.history.redo))
}

pub spec fn Census.of_stack(self, stack: Stack) -> Int {
  claim result >= 0 and result == @of_entries(stack_entries(stack))

  @of_steps(stack.far) + @of_runs(stack.runs) + @of_steps(stack.near)
}

pub spec fn Census.of_steps(self, steps: [Step]) -> Int {
  claim result >= 0 and result == @of_entries(step_entries(steps))

  steps.sum(step => @of_entry(:bundle(step.held)))
}

pub spec fn Census.of_runs(self, runs: [Link]) -> Int {
  claim result >= 0 and result == @of_entries(run_entries(runs))

  runs.sum(run => @of_entry(:bundle(run)))
}

pub spec fn Census.of_new(self, pages: [NewPage]) -> Int {
  pages.count(new => new.number == @number)
}

pub spec fn Census.of_numbers(self, numbers: [PageNumber]) -> Int {
  numbers.count(number => number == @number)
}

pub spec fn Census.deeper(self, levels: Int) -> Census {
  Census { ..self, depth: @depth + max(levels, 0) }
}

// A commit's new pages put links above what's stored, so a count has to go deeper to reach it. A
// step in a run is one link below the run, and the run is one below its stack's own page.
pub const run_depth = 1
pub const stack_depth = run_depth + 1

// The most links above a page, in a tree or a list that's on these new pages. A tree has one for
// each level, and a list is a chain, which may take all of the pages.
pub spec fn tree_or_list_depth(pages: [NewPage]) -> Int { max_height + pages.size }

pub spec fn tree_entries(root: Root?) -> List<Entry> {
  if root is some(top) { [entry_for(top.height, top.child.link)] } else { [] }
}

pub spec fn free_entries(top: Link?) -> List<Entry> {
  if top is some(link) { [:bundle(link)] } else { [] }
}

pub spec fn history_entries(saved: Steps?) -> List<Entry> {
  if saved is some(steps) { [:bundle(steps.link)] } else { [] }
}
