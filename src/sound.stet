// What a tree plays, as a plain list with an item for each sample. Only claims use this.
//
// It ignores the totals that steer a search, and just lays the leaves end to end. A subtree that's
// damaged plays as a run of `none`, which no lookup can return.
part proofs/sound

import ./clips { Clip, Source, duration, heard }
import ./image { Image, header_of, page_at }
import ./node { Node, Subtree, samples_in, total }
import ./page { Child, Height, Page, Root }

pub spec fn of_clips(rows: [Clip]) -> List<Source?> {
  claim result.size == duration(rows)
  claim every at in 0..result.size { result[at] == heard(rows, at) }

  range_list(0, duration(rows)).map(at => heard(rows, at))
}

// The timeline that's saved in a file.
pub spec fn of_file(image: Image) -> List<Source?> { of_root(image, header_of(image)?.root) }

pub spec fn of_root(image: Image, root: Root?) -> List<Source?> {
  if root is some(top) { of_stored(image, top.height, top.child) } else { [] }
}

pub spec fn of_stored(image: Image, height: Int, child: Child) -> List<Source?> {
  decreases (max(height, 0), 1)
  claim result.size == child.samples

  found = if page_at(image, child.link) is some(contents) {
    of_page(image, height, contents)
  } else {
    []
  }

  if found.size == child.samples { found } else { range_list(0, child.samples).map(_ => none) }
}

pub spec fn of_page(image: Image, height: Int, contents: Page) -> List<Source?> {
  decreases (max(height, 0), 0)

  match contents {
    :leaf(rows) if height == 0 => of_clips(rows)
    :branch(level, children) if level == height and height > 0 =>
      of_links(image, height - 1, children)
    else => []
  }
}

pub spec fn of_links(image: Image, height: Int, children: [Child]) -> List<Source?> {
  decreases (max(height, 0), 2)

  children.flat_map(child => of_stored(image, height, child))
}

pub spec fn of_tree(image: Image, tree: Subtree?) -> List<Source?> {
  if tree is some(root) { of_subtree(image, root) } else { [] }
}

pub spec fn of_subtree(image: Image, tree: Subtree) -> List<Source?> {
  match tree.body {
    :stored(link) => of_stored(image, tree.height, Child { link, samples: tree.samples })
    :loaded(:leaf(rows)) => of_clips(rows)
    :loaded(:branch(children)) => children.flat_map(child => of_subtree(image, child))
  }
}

pub spec fn of_children(image: Image, children: [Subtree]) -> List<Source?> {
  children.flat_map(child => of_subtree(image, child))
}

pub spec fn of_node(image: Image, contents: Node) -> List<Source?> {
  match contents {
    :leaf(rows) => of_clips(rows)
    :branch(children) => of_children(image, children)
  }
}

// The clip plays at the position, and what was there and later slides along.
pub spec fn with_clip(samples: [Source?], position: Int, clip: Clip) -> List<Source?> {
  if not (0 <= position <= samples.size) { return samples }
  samples[..position] + of_clips([clip]) + samples[position..]
}

// The samples from `from` up to `to` are gone, and what was later closes the gap.
pub spec fn without(samples: [Source?], from: Int, to: Int) -> List<Source?> {
  samples[..from.clamp(0, samples.size)] + samples[to.clamp(0, samples.size)..]
}

// The samples from `from` up to `middle` have changed places with those from there up to `to`.
pub spec fn swapped(samples: [Source?], from: Int, middle: Int, to: Int) -> List<Source?> {
  if not (0 <= from <= middle <= to <= samples.size) { return samples }
  samples[..from] + samples[middle..to] + samples[from..middle] + samples[to..]
}

// The stretch is taken out, and put just before the sample that was at `to`.
pub spec fn with_moved(samples: [Source?], position: Int, length: Int, to: Int) -> List<Source?> {
  end = position + length
  if not (0 <= position <= end <= samples.size) { return samples }
  rest = without(samples, position, end)
  place = if to <= position { to } else { to - length }
  if not (0 <= place <= rest.size) { return samples }
  rest[..place] + samples[position..end] + rest[place..]
}
