// Edits of the counted tree. An edit loads the nodes on its path, changes them in memory, and
// rebalances on its way back up. Saving then writes each loaded node to a new page.
import ./clips { Clip, Length, Samples, duration }
import ./draft { Draft }
import ./free_space
import ./image { Image, has_pages, was_read }
import ./node { Node, Subtree, all_of_height, find_child, has_height, samples_in, total }
import ./page { Child, Page, Root }
import ./sound
import ./usage { Census, entries_on, entry_for, is_kept, tree_entries }

// The whole tree, which is none if the timeline is empty.
pub type Tree = Subtree?

pub fn length(tree: Tree) -> Samples { tree?.samples else 0 }

// Whether no page was gained or lost as some subtrees became others: the draft and the subtrees
// have each page as many times between them as they did before. So whatever opens or drops a stored
// node has to free its page, and no other.
pub spec fn conserves_pages(was: Draft, given: [Subtree], now: Draft, returned: [Subtree]) -> Bool {
  every census: Census {
    if was_read(census.image) {
      is_kept(
        was.holds(census) + census.of_children(given),
        now.holds(census) + census.of_children(returned),
      )
    }
  }
}

pub spec fn roots(tree: Tree) -> List<Subtree> {
  if tree is some(root) { [root] } else { [] }
}

spec fn children_of(contents: Node) -> List<Subtree> {
  if contents is :branch(children) { children } else { [] }
}

pub fn insert(edit next: Draft, take tree: Tree, position: Samples, clip: Clip) -> Tree {
  proved require position <= length(tree)
  claim if succeeds { length(result) == length(old tree) + clip.length }
  claim every image: Image {
    if succeeds and was_read(image) {
      sound.of_tree(image, result)
        == sound.with_clip(sound.of_tree(image, old tree), position, clip)
    }
  }

  claim if succeeds {
    conserves_pages(old next, roots(old tree), next, roots(result))
  }

  root = tree else return Subtree.loaded(0, :leaf([clip]))
  fit_root(edit next, insert_below(edit next, root, position, clip))
}

// The result may have too many rows, which is for its parent to mend.
fn insert_below(edit next: Draft, take tree: Subtree, position: Samples, clip: Clip) -> Subtree {
  proved require position <= tree.samples
  claim if succeeds { result.samples == old tree.samples + clip.length }
  claim if succeeds { result.height == old tree.height }
  claim every image: Image {
    if succeeds and was_read(image) {
      sound.of_subtree(image, result)
        == sound.with_clip(sound.of_subtree(image, old tree), position, clip)
    }
  }

  claim if succeeds { conserves_pages(old next, [old tree], next, [result]) }

  height = tree.height
  var contents = open(edit next, tree)
  match edit contents {
    :leaf(rows) => clips.insert(edit rows, position, clip)
    :branch(children) => {
      // The clip goes with the sample before it, so one at the very end has a child to go in.
      (index, start) = find_child(children, max(position - 1, 0))
      spec was = children
      child = children.remove(index)
      children.insert(index, insert_below(edit next, child, position - start, clip))
      proof sound.insert_in_child(was, children, index, position, clip)
      rebalance(edit next, edit children)
    }
  }

  Subtree.loaded(height, contents)
}

// Removes the samples from `from` up to, but not including, `to`.
pub fn cut(edit next: Draft, take tree: Tree, from: Samples, to: Samples) -> Tree {
  proved require from < to <= length(tree)
  claim if succeeds { length(result) == length(old tree) - (to - from) }
  claim every image: Image {
    if succeeds and was_read(image) {
      sound.of_tree(image, result) == sound.without(sound.of_tree(image, old tree), from, to)
    }
  }

  claim if succeeds {
    conserves_pages(old next, roots(old tree), next, roots(result))
  }

  root = try tree
  if to - from == root.samples {
    discard(edit next, root)
    return none
  }

  fit_root(edit next, cut_below(edit next, root, from, to))
}

// Only the children that a cut's two ends fall in are opened. Those between them are dropped
// unread, which is why a huge cut costs no more than a small one. The result may have any number of
// rows from one up, which is for its parent to mend.
fn cut_below(edit next: Draft, take tree: Subtree, from: Samples, to: Samples) -> Subtree {
  proved require from < to <= tree.samples and to - from < tree.samples
  claim if succeeds { result.samples == old tree.samples - (to - from) }
  claim if succeeds { result.height == old tree.height }
  claim every image: Image {
    if succeeds and was_read(image) {
      sound.of_subtree(image, result) == sound.without(sound.of_subtree(image, old tree), from, to)
    }
  }

  claim if succeeds { conserves_pages(old next, [old tree], next, [result]) }

  height = tree.height
  match take open(edit next, tree) {
    :leaf(rows) => {
      var kept = rows
      clips.cut(edit kept, from, to)
      Subtree.loaded(height, :leaf(kept))
    }
    :branch(children) => {
      spec all = children
      var kept = List<Subtree>(), start: Samples = 0
      for index, child in take children {
        invariant start == total(all[..index])
        invariant total(kept) == start - (min(start, to) - min(start, from))
        invariant all_of_height(kept, height - 1)
        invariant conserves_pages(old next, [old tree], next, kept + all[index..])

        invariant every image: Image {
          if was_read(image) {
            sound.of_children(image, kept)
              == sound.without(sound.of_children(image, all[..index]), from, to)
          }
        }

        end = start + child.samples
        if end <= from or to <= start {
          kept.push(child)
        } else if start < from or to < end {
          kept.push(cut_below(edit next, child, max(from, start) - start, min(to, end) - start))
        } else {
          discard(edit next, child)
        }

        start = end
      }

      rebalance(edit next, edit kept)
      Subtree.loaded(height, :branch(kept))
    }
  }
}

// Puts the `count` samples that begin at `position` just before the sample that's now at `to`.
pub fn move(
  edit next: Draft,
  take tree: Tree,
  position: Samples,
  count: Length,
  to: Samples,
) -> Tree {
  proved require position + count <= length(tree) and to <= length(tree)
  proved require to < position or position + count < to
  claim if succeeds { length(result) == length(old tree) }
  claim every image: Image {
    if succeeds and was_read(image) {
      sound.of_tree(image, result)
        == sound.with_moved(sound.of_tree(image, old tree), position, count, to)
    }
  }

  claim if succeeds {
    conserves_pages(old next, roots(old tree), next, roots(result))
  }

  root = try tree

  // The stretch changes places with the samples that it passes.
  end = position + count
  (first, middle, last) = if to < position { (to, position, end) } else { (position, end, to) }
  fit_root(edit next, swap_stretches(edit next, root, first, middle, last))
}

// Swaps the samples from `from` up to `middle` with those from there up to `to`, by splitting the
// tree at those three places and joining the parts in their new order. The subtrees between them
// move unread. The result may have any number of rows from one up, which is for `fit_root` to mend.
fn swap_stretches(
  edit next: Draft,
  take tree: Subtree,
  from: Samples,
  middle: Samples,
  to: Samples,
) -> Subtree {
  proved require from < middle < to <= tree.samples
  claim if succeeds {
    result.samples == old tree.samples and result.height == old tree.height
  }

  claim every image: Image {
    if succeeds and was_read(image) {
      sound.of_subtree(image, result)
        == sound.swapped(sound.of_subtree(image, old tree), from, middle, to)
    }
  }

  claim if succeeds { conserves_pages(old next, [old tree], next, [result]) }

  if to < tree.samples {
    (rest, later) = split(edit next, tree, to)
    swapped = swap_stretches(edit next, rest, from, middle, to)
    join(edit next, swapped, later)
  } else if from > 0 {
    (earlier, rest) = split(edit next, tree, from)
    swapped = swap_stretches(edit next, rest, 0, middle - from, to - from)
    join(edit next, earlier, swapped)
  } else {
    (first, second) = split(edit next, tree, middle)
    join(edit next, second, first)
  }
}

// Returns what's before a position, and the rest. Both are as tall as the tree, so either may have
// as few as one row, which is for its parent or `join` to mend.
fn split(edit next: Draft, take tree: Subtree, position: Samples) -> (Subtree, Subtree) {
  proved require 0 < position < tree.samples
  claim if succeeds {
    result.0.samples == position and result.1.samples == old tree.samples - position
  }

  claim if succeeds {
    result.0.height == old tree.height and result.1.height == old tree.height
  }

  claim every image: Image {
    if succeeds and was_read(image) {
      sound.of_subtree(image, result.0) + sound.of_subtree(image, result.1)
        == sound.of_subtree(image, old tree)
    }
  }

  claim if succeeds {
    conserves_pages(old next, [old tree], next, [result.0, result.1])
  }

  height = tree.height
  match take open(edit next, tree) {
    :leaf(rows) => {
      var earlier = rows
      later = clips.split_off(edit earlier, position)
      proof sound.clips_join(earlier, later)
      (Subtree.loaded(height, :leaf(earlier)), Subtree.loaded(height, :leaf(later)))
    }
    :branch(children) => {
      var earlier = children
      var later = split_children(edit next, edit earlier, position)
      rebalance(edit next, edit earlier)
      rebalance(edit next, edit later)
      (Subtree.loaded(height, :branch(earlier)), Subtree.loaded(height, :branch(later)))
    }
  }
}

// Removes and returns all that plays from the position on. Only a child that it's inside is opened.
fn split_children(
  edit next: Draft,
  edit children: List<Subtree>,
  position: Samples,
) -> List<Subtree> {
  spec height = old children.first()?.height else 0
  proved require position < total(children) and all_of_height(children, height)
  claim if succeeds {
    total(children) == position and total(result) == total(old children) - position
  }

  claim if succeeds {
    all_of_height(children, height) and all_of_height(result, height)
  }

  claim every image: Image {
    if succeeds and was_read(image) {
      sound.of_children(image, children) + sound.of_children(image, result)
        == sound.of_children(image, old children)
    }
  }

  claim if succeeds {
    conserves_pages(old next, old children, next, children + result)
  }

  (index, start) = find_child(children, position)
  proof sound.around_child(children, index)
  var later = children.split_off(index)
  if start < position {
    (front, back) = split(edit next, later.remove(0), position - start)
    children.push(front)
    later.insert(0, back)
  }

  later
}

// Frees a subtree's pages without reading any. A loaded node's page was freed when it was opened.
fn discard(edit next: Draft, tree: Subtree) {
  // The draft gets every page that the subtree had, even in a damaged file.
  claim every census: Census {
    next.holds(census) == (old next).holds(census) + census.of_subtree(tree)
  }

  match tree.body {
    :stored(link) => next.release(free_space.whole_subtree(tree.height, link))
    :loaded(:branch(children)) => for child in children { discard(edit next, child) }
    :loaded(:leaf(_)) => {}
  }
}

// Returns a subtree's top node, in order to change it. It'll be saved on another page.
fn open(edit next: Draft, take tree: Subtree) -> Node {
  claim if succeeds {
    samples_in(result) == old tree.samples and has_height(result, old tree.height)
  }

  claim every image: Image {
    if succeeds and was_read(image) {
      sound.of_node(image, result) == sound.of_subtree(image, old tree)
    }
  }

  claim if succeeds {
    conserves_pages(old next, [old tree], next, children_of(result))
  }

  (height, samples) = (tree.height, tree.samples)
  match take tree.into_body() {
    :loaded(contents) => contents
    :stored(link) => {
      next.release(:single(link.page))
      node.read(edit next.file, link, height, samples)
    }
  }
}

// A node that's still stored hasn't changed, so it's the right size.
fn is_overfull(tree: Subtree, fanout: Int) -> Bool {
  tree.body is :loaded(contents) and contents.rows() > fanout
}

fn is_underfull(tree: Subtree, fanout: Int) -> Bool {
  tree.body is :loaded(contents) and contents.rows() < fanout / 2
}

// Splits each child that has too many rows, and joins each that has too few to a neighbor. An only
// child has no neighbor yet. Its parent is then underfull too, and `join` mends them both.
fn rebalance(edit next: Draft, edit children: List<Subtree>) {
  spec height = old children.first()?.height else 0
  proved require all_of_height(children, height)
  claim if succeeds {
    total(children) == total(old children) and all_of_height(children, height)
  }

  claim every image: Image {
    if succeeds and was_read(image) {
      sound.of_children(image, children) == sound.of_children(image, old children)
    }
  }

  claim if succeeds { conserves_pages(old next, old children, next, children) }

  fanout = next.file.header.fanout
  var index: Size = 0
  while index < children.size {
    invariant all_of_height(children, height)
    invariant conserves_pages(old next, old children, next, children)

    // Splits and joins move the borders between children, and never a sample.
    invariant every image: Image {
      if was_read(image) {
        sound.of_children(image, children) == sound.of_children(image, old children)
      }
    }

    spec was = children
    if is_overfull(children[index], fanout) {
      (left, right) = halve(edit next, children.remove(index))
      children.insert(index, right)
      children.insert(index, left)
      proof sound.same_run(was, children, index, 1, 2)
    } else if is_underfull(children[index], fanout) and children.size > 1 {
      if index == children.size - 1 { index -= 1 }
      left = children.remove(index)
      right = children.remove(index)
      children.insert(index, join(edit next, left, right))
      proof sound.same_run(was, children, index, 2, 1)
    } else {
      index += 1
    }
  }
}

fn halve(edit next: Draft, take tree: Subtree) -> (Subtree, Subtree) {
  claim if succeeds { result.0.samples + result.1.samples == old tree.samples }
  claim if succeeds {
    result.0.height == old tree.height and result.1.height == old tree.height
  }

  claim every image: Image {
    if succeeds and was_read(image) {
      sound.of_subtree(image, result.0) + sound.of_subtree(image, result.1)
        == sound.of_subtree(image, old tree)
    }
  }

  claim if succeeds {
    conserves_pages(old next, [old tree], next, [result.0, result.1])
  }

  height = tree.height
  var left = open(edit next, tree)
  proof sound.node_split(left, left.rows() / 2)
  right: Node = match edit left {
    :leaf(rows) => :leaf(rows.split_off(rows.size / 2))
    :branch(children) => :branch(children.split_off(children.size / 2))
  }

  (Subtree.loaded(height, left), Subtree.loaded(height, right))
}

fn join(edit next: Draft, take left: Subtree, take right: Subtree) -> Subtree {
  proved require left.height == right.height
  claim if succeeds { result.samples == old left.samples + old right.samples }
  claim if succeeds { result.height == old left.height }
  claim every image: Image {
    if succeeds and was_read(image) {
      sound.of_subtree(image, result)
        == sound.of_subtree(image, old left) + sound.of_subtree(image, old right)
    }
  }

  claim if succeeds {
    conserves_pages(old next, [old left, old right], next, [result])
  }

  height = left.height
  match take (open(edit next, left), open(edit next, right)) {
    (:leaf(first), :leaf(second)) => {
      proof sound.clips_join(first, second)
      Subtree.loaded(height, :leaf(first + second))
    }
    (:branch(first), :branch(second)) => {
      var children = first + second
      rebalance(edit next, edit children)
      Subtree.loaded(height, :branch(children))
    }
    else => panic("neighbors have the same height")
  }
}

// Removes the levels at the top that have only one child, and adds one above a root that has too
// many rows.
fn fit_root(edit next: Draft, take root: Subtree) -> Subtree {
  claim if succeeds { result.samples == old root.samples }
  claim every image: Image {
    if succeeds and was_read(image) {
      sound.of_subtree(image, result) == sound.of_subtree(image, old root)
    }
  }

  claim if succeeds { conserves_pages(old next, [old root], next, [result]) }

  if root.body is :loaded(:branch([_])) {
    // The child is moved out. Naming it in a pattern would copy all that's loaded beneath it.
    var children = match take open(edit next, root) {
      :branch(only) => only
      :leaf(_) => panic("the root is a branch")
    }

    return fit_root(edit next, children.remove(0))
  }

  if not is_overfull(root, next.file.header.fanout) { return root }
  height = root.height + 1
  var children: List<Subtree> = [root]
  rebalance(edit next, edit children)
  Subtree.loaded(height, :branch(children))
}

// Adds a page to the draft for each node that was loaded.
pub fn save(edit next: Draft, tree: Tree) -> Root? {
  claim if succeeds { (result?.child.samples else 0) == length(tree) }

  // Once the draft's pages are in a file, the new root plays just what the tree in memory does.
  claim every image: Image {
    if succeeds and has_pages(image, next.pages) {
      sound.of_root(image, result) == sound.of_tree(image, tree)
    }
  }

  // Saving gains and loses no page either. The new pages come from those on offer, and the new root
  // leads to each of them and to the tree's stored pages. The functions below claim the same.
  claim every census: Census {
    if succeeds and was_read(census.image) { next.grew_from(old next, census) }
  }

  claim every census: Census {
    if succeeds and has_pages(census.image, next.pages) {
      is_kept(
        census.of_tree(tree) + census.of_new(next.pages) - census.of_new(old next.pages),
        census.deeper(tree?.height else 0).of_entries(tree_entries(result)),
      )
    }
  }

  root = try tree
  Root { height: root.height, child: save_below(edit next, root) }
}

spec fn samples_on(contents: Page) -> Int {
  match contents {
    :leaf(rows) => duration(rows)
    :branch(_, children) => children.sum(child => child.samples)
    :list(_) | :stack(_) => 0
  }
}

fn save_below(edit next: Draft, tree: Subtree) -> Child {
  claim if succeeds { result.samples == tree.samples }

  claim if succeeds { (old next.pages).is_prefix_of(next.pages) }
  claim every image: Image {
    if succeeds and has_pages(image, next.pages) {
      sound.of_stored(image, tree.height, result) == sound.of_subtree(image, tree)
    }
  }

  claim every census: Census {
    if succeeds and was_read(census.image) { next.grew_from(old next, census) }
  }

  claim every census: Census {
    if succeeds and has_pages(census.image, next.pages) {
      is_kept(
        census.of_subtree(tree) + census.of_new(next.pages) - census.of_new(old next.pages),
        census.deeper(tree.height).of_entry(entry_for(tree.height, result.link)),
      )
    }
  }

  link = match tree.body {
    :stored(unchanged) => {
      proof usage.looking_deeper([entry_for(tree.height, unchanged)], tree.height)
      unchanged
    }
    :loaded(contents) => {
      laid_out = to_page(edit next, tree.height, contents)
      added = next.add(laid_out)
      proof usage.bundle_closed(added, laid_out, tree.height)
      added
    }
  }

  Child { link, samples: tree.samples }
}

fn to_page(edit next: Draft, height: page.Height, contents: Node) -> Page {
  proved require has_height(contents, height) and samples_in(contents) > 0

  // The rows that go on a page add up to the total that its parent has for it.
  claim if succeeds { samples_on(result) == samples_in(contents) }

  claim if succeeds {
    page.is_proper(result) and (old next.pages).is_prefix_of(next.pages)
  }

  claim every image: Image {
    if succeeds and has_pages(image, next.pages) {
      sound.of_page(image, height, result) == sound.of_node(image, contents)
    }
  }

  claim if succeeds { (result is :leaf(_)) == (height == 0) }
  claim every census: Census {
    if succeeds and was_read(census.image) { next.grew_from(old next, census) }
  }

  claim every census: Census {
    if succeeds and has_pages(census.image, next.pages) {
      is_kept(
        census.of_node(contents) + census.of_new(next.pages) - census.of_new(old next.pages),
        census.deeper(height - 1).of_entries(entries_on(result)),
      )
    }
  }

  match contents {
    :leaf(rows) => :leaf(rows)
    :branch(children) => {
      var saved = List<Child>()
      for index, child in children {
        invariant saved.size == index and (old next.pages).is_prefix_of(next.pages)
        invariant every image: Image {
          if has_pages(image, next.pages) {
            sound.of_links(image, height - 1, saved) == sound.of_children(image, children[..index])
          }
        }

        invariant every census: Census {
          if was_read(census.image) { next.grew_from(old next, census) }
        }

        invariant every census: Census {
          if has_pages(census.image, next.pages) {
            is_kept(
              census.of_children(children[..index])
                + census.of_new(next.pages)
                - census.of_new(old next.pages),
              census.deeper(height - 1).of_entries(entries_on(:branch(height, saved))),
            )
          }
        }

        saved.push(save_below(edit next, child))
      }

      :branch(height, saved)
    }
  }
}
