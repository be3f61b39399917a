// A timeline and its history as a plain list of clips for each version, which tests compare the
// engine with. It shares the engine's code for splitting a clip, so timeline.tests has another
// model, of single samples, which doesn't.
import random
import ../clips { Clip }
import ../header { Keep, step_count }
import ../store
import ../timeline { Edit }
import ./requests { Request, perform }

pub data VersionModel {
  keep: Keep,
  versions: List<List<Clip>> = [[]],  // from the oldest to the newest
  current: Size = 0,
  edits: Int = 0,
}

// Returns false if there's no such step.
pub fn VersionModel.perform(edit self, request: Request) -> Bool {
  match request {
    :apply(changes) => {
      var edited = copy @versions[@current]
      for change in changes {
        match change {
          :insert(position, clip) => clips.insert(edit edited, position, clip)
          :cut(position, length) => clips.cut(edit edited, position, position + length)
          :move(position, length, to) => edited = moved_by_hand(edited, position, length, to)
        }
      }

      @versions = copy (@versions[..@current + 1] + [edited]).last_items(@keep + 1)
      @current = @versions.size - 1
    }
    :undo if @current > 0 => @current -= 1
    :redo if @current + 1 < @versions.size => @current += 1
    :undo | :redo => return false
    :forget => (@versions, @current) = ([@versions[@current]], 0)
  }

  @edits += if request is :apply(changes) { changes.size } else { 1 }
  true
}

// Lists a stretch's clips, cuts it, and inserts each of them again at the new place.
pub fn moved_by_hand(listed: [Clip], position: Int, length: Int, to: Int) -> List<Clip> {
  var stretch = copy listed, rest = copy listed
  clips.cut(edit stretch, position + length, listed.sum(clip => clip.length))
  clips.cut(edit stretch, 0, position)
  clips.cut(edit rest, position, position + length)
  var place = if to < position { to } else { to - length }
  for clip in stretch {
    clips.insert(edit rest, place, clip)
    place += clip.length
  }

  rest
}

// Whether a file has these clips, and the same counts.
pub fn VersionModel.is_in(self, path: Path) -> Bool {
  saved = store.open_to_read(path).header
  saved.edits == @edits
    and saved.history.keep == @keep
    and step_count(saved.history.undo) == @current
    and step_count(saved.history.redo) == @versions.size - 1 - @current
    and timeline.all_clips(path) == @versions[@current]
}

// Undoes every step in a file, and then redoes them all.
pub fn VersionModel.expect_every_version(take self, path: Path) {
  for request in [Request.undo, Request.redo] {
    while @perform(request) {
      _ = perform(path, request)
      expect @is_in(path)
    }
  }
}

pub fn VersionModel.random_edit(self, edit rng: random.Rng) -> Edit {
  length = @versions[@current].sum(clip => clip.length)
  if length > 1 and rng.below(4) == 0 { return random_move(edit rng, length) }
  if length == 0 or rng.below(3) > 0 {
    return :insert(rng.below(length + 1), random_clip(edit rng))
  }

  if rng.below(8) == 0 { return :cut(0, length) }
  position = rng.below(length)
  :cut(position, 1 + rng.below(length - position))
}

// Any move that a timeline of at least two samples allows.
pub fn random_move(edit rng: random.Rng, length: Int) -> Edit {
  count = 1 + rng.below(if rng.below(2) == 0 { min(length - 1, 5) } else { length - 1 })
  position = rng.below(length - count + 1)
  place = rng.below(length - count)
  :move(position, count, if place < position { place } else { place + count + 1 })
}

fn random_clip(edit rng: random.Rng) -> Clip {
  Clip { recording: rng.below(1000), start: rng.below(1000), length: 1 + rng.below(4) }
}

pub fn VersionModel.random_request(self, edit rng: random.Rng) -> Request {
  match rng.below(20) {
    0..=4 => :undo
    5..=7 => :redo
    8..=10 => :apply(
      [@random_edit(edit rng)] + List.filled_by(30, at => Edit.insert(at, random_clip(edit rng)))
    )
    11 => :forget
    else => :apply([@random_edit(edit rng)])
  }
}
