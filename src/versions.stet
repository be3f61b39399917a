// The versions of the timeline that a file keeps. Only claims use this.
part proofs/versions

import ./clips { Clip }
import ./header { Header, Steps }
import ./image { Image, page_at }
import ./node { Node, Subtree }
import ./page { Child, Height, Link, Root, Stack, Step }

// Each version's clips, with their boundaries. The nearest to the current one is last in its list.
pub spec data Versions { undo: List<List<Clip>>, current: List<Clip>, redo: List<List<Clip>> }

pub spec type Action = new_step | undo | redo | forget

// Whether these are the versions that an action leaves, in a file that keeps this many steps.
pub spec fn Versions.follows(self, was: Versions, action: Action, keep: Int) -> Bool {
  match action {
    :new_step => {
      all = was.undo + [was.current]
      @undo == all[(all.size - keep).clamp(0, all.size)..] and @redo.is_empty()
    }
    :undo => @undo + [@current] == was.undo and @redo == was.redo + [was.current]
    :redo => @redo + [@current] == was.redo and @undo == was.undo + [was.current]
    :forget => @current == was.current and @undo.is_empty() and @redo.is_empty()
  }
}

pub spec fn versions_of(image: Image, saved: Header) -> Versions {
  Versions {
    undo: clips_after(image, steps_at(image, saved.history.undo)),
    current: clips_of(image, saved.root),
    redo: clips_after(image, steps_at(image, saved.history.redo)),
  }
}

pub spec fn clips_after(image: Image, steps: [Step]) -> List<List<Clip>> {
  steps.map(step => clips_of(image, step.root))
}

pub spec fn clips_of(image: Image, root: Root?) -> List<Clip> {
  if root is some(top) { clips_at(image, top.height, top.child.link) } else { [] }
}

pub spec fn clips_at(image: Image, height: Int, link: Link) -> List<Clip> {
  decreases max(height, 0)

  match page_at(image, link) {
    some(:leaf(rows)) if height == 0 => rows
    some(:branch(level, children)) if level == height and height > 0 =>
      children.flat_map(child => clips_at(image, height - 1, child.link))
    else => []
  }
}

// The same, of a tree in memory.
pub spec fn clips_below(image: Image, tree: Subtree) -> List<Clip> {
  match tree.body {
    :stored(link) => clips_at(image, tree.height, link)
    :loaded(:leaf(rows)) => rows
    :loaded(:branch(children)) => children.flat_map(child => clips_below(image, child))
  }
}

pub spec fn clips_in(image: Image, contents: Node) -> List<Clip> {
  match contents {
    :leaf(rows) => rows
    :branch(children) => children.flat_map(child => clips_below(image, child))
  }
}

pub spec fn steps_at(image: Image, saved: Steps?) -> List<Step> {
  if saved is some(steps) { steps_in(image, stack_at(image, steps.link)) } else { [] }
}

pub spec fn steps_in(image: Image, stack: Stack) -> List<Step> {
  stack.far + steps_on(image, stack.runs) + stack.near
}

pub spec fn steps_on(image: Image, runs: [Link]) -> List<Step> {
  runs.flat_map(run => stack_at(image, run).near)
}

pub spec fn stack_at(image: Image, link: Link) -> Stack {
  if page_at(image, link) is some(:stack(stack)) { stack } else { Stack {} }
}
