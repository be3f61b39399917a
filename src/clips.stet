// Clips, and the ripple edits of a list of them, such as one leaf of the tree holds.

pub const max_samples = Int.max_value()

// A position, or a number of samples that may be zero.
pub type Samples = Int where it >= 0
pub type Length = Int where it >= 1
pub type Recording = Int where it >= 0

// `length` samples of a recording, from its sample number `start` on.
pub data Clip { recording: Recording, start: Samples, length: Length }
  where start <= max_samples - length

// One sample of one recording.
pub data Source { recording: Int, sample: Int }

// Returns none if these numbers don't describe a clip.
pub fn Clip.from_numbers(recording: Int, start: Int, length: Int) -> Clip? {
  if recording < 0 or start < 0 or length < 1 or start > max_samples - length { return none }
  Clip { recording, start, length }
}

pub spec fn duration(clips: [Clip]) -> Int { clips.sum(clip => clip.length) }

// What's heard at a position when the clips are played one after another.
pub spec fn heard(clips: [Clip], position: Int) -> Source? {
  if position < 0 or clips.size == 0 { return none }
  first = clips[0]
  if position >= first.length { return heard(clips[1..], position - first.length) }
  Source { recording: first.recording, sample: first.start + position }
}

// Returns the index of the clip that plays at a position, and how far into it the position is.
// For the position just past the last clip, that's the size of the list and 0.
fn locate(clips: [Clip], position: Samples) -> (Size, Samples) {
  proved require position <= duration(clips)
  claim result.0 <= clips.size and duration(clips[..result.0]) + result.1 == position
  claim if result.0 < clips.size { result.1 < clips[result.0].length } else { result.1 == 0 }

  var offset = position
  for index, clip in clips {
    if offset < clip.length { return (index, offset) }
    offset -= clip.length
  }

  (clips.size, offset)
}

pub fn source_at(clips: [Clip], position: Samples) -> Source {
  proved require position < duration(clips)
  claim heard(clips, position) == result

  (index, offset) = locate(clips, position)
  proof heard_in_parts(clips[..index], clips[index..], position)
  Source { recording: clips[index].recording, sample: clips[index].start + offset }
}

// Makes a clip begin at the position, by splitting the one that plays there if need be, and returns
// its index.
fn split_at(edit clips: List<Clip>, position: Samples) -> Size {
  proved require position <= duration(clips)
  claim result <= clips.size and duration(clips[..result]) == position
  claim duration(clips) == duration(old clips)
  claim every at: Int { heard(clips, at) == heard(old clips, at) }

  (index, offset) = locate(clips, position)
  if offset == 0 { return index }

  spec before = clips[..index]
  spec after = clips[index + 1..]
  whole = clips[index]
  front = Clip { ..whole, length: offset }
  back = Clip { ..whole, start: whole.start + offset, length: whole.length - offset }
  clips[index] = front
  clips.insert(index + 1, back)
  prove every at: Int { heard(clips, at) == heard(old clips, at) } by {
    heard_in_parts(before, [whole] + after, at)
    heard_in_parts(before, [front] + ([back] + after), at)
    halves_sound_whole(whole, front, back, after, at - duration(before))
  }

  index + 1
}

pub fn insert(edit clips: List<Clip>, position: Samples, clip: Clip) {
  proved require position <= duration(clips)
  claim duration(clips) == duration(old clips) + clip.length

  // The new clip plays at the position, what was earlier stays, and what was later slides along.
  claim every at: Int {
    if at < position {
      heard(clips, at) == heard(old clips, at)
    } else if at < position + clip.length {
      heard(clips, at) == heard([clip], at - position)
    } else {
      heard(clips, at) == heard(old clips, at - clip.length)
    }
  }

  index = split_at(edit clips, position)
  proof inserting_slides(old clips, clips[..index], clip, clips[index..])
  clips.insert(index, clip)
}

// Removes the samples from `from` up to, but not including, `to`.
pub fn cut(edit clips: List<Clip>, from: Samples, to: Samples) {
  proved require from <= to <= duration(clips)
  claim duration(clips) == duration(old clips) - (to - from)

  // What was before the range stays, and what was after it closes the gap.
  claim every at: Int {
    if at < from {
      heard(clips, at) == heard(old clips, at)
    } else if at >= to {
      heard(clips, at - (to - from)) == heard(old clips, at)
    }
  }

  first = split_at(edit clips, from)
  spec before = clips[..first]
  spec rest = clips[first..]
  var later = clips.split_off(first)
  end = split_at(edit later, to - from)
  proof same_endings(before, rest, later)
  proof removing_closes(before, later[..end], later[end..])
  clips.extend(later[end..])
}

// Removes and returns all that plays from the position on.
pub fn split_off(edit clips: List<Clip>, position: Samples) -> List<Clip> {
  proved require position <= duration(clips)
  claim duration(clips) == position and duration(result) == duration(old clips) - position
  claim every at: Int { heard(clips + result, at) == heard(old clips, at) }

  index = split_at(edit clips, position)
  clips.split_off(index)
}

// A joined list plays its first part, and then its second.
pub proof fn heard_in_parts(front: [Clip], back: [Clip], at: Int) {
  claim heard(front + back, at)
    == if at < duration(front) { heard(front, at) } else { heard(back, at - duration(front)) }

  if front.size > 0 { heard_in_parts(front[1..], back, at - front[0].length) }
}

proof fn halves_sound_whole(whole: Clip, front: Clip, back: Clip, after: [Clip], at: Int) {
  require front.recording == whole.recording and back.recording == whole.recording
  require front.start == whole.start and back.start == whole.start + front.length
  require front.length + back.length == whole.length
  claim heard([front] + ([back] + after), at) == heard([whole] + after, at)
}

proof fn same_endings(before: [Clip], one: [Clip], other: [Clip]) {
  require every at: Int { heard(one, at) == heard(other, at) }
  claim every at: Int { heard(before + one, at) == heard(before + other, at) } by {
    heard_in_parts(before, one, at)
  }
}

proof fn inserting_slides(was: [Clip], before: [Clip], clip: Clip, after: [Clip]) {
  require every at: Int { heard(before + after, at) == heard(was, at) }
  claim every at: Int {
    heard(before + [clip] + after, at)
      == if at < duration(before) {
        heard(was, at)
      } else if at < duration(before) + clip.length {
        heard([clip], at - duration(before))
      } else {
        heard(was, at - clip.length)
      }
  } by {
    heard_in_parts(before + [clip], after, at)
    heard_in_parts(before, [clip], at)
    heard_in_parts(before, after, at - clip.length)
  }
}

proof fn removing_closes(before: [Clip], removed: [Clip], after: [Clip]) {
  claim every at: Int {
    if at < duration(before) {
      heard(before + after, at) == heard(before + (removed + after), at)
    } else if at >= duration(before) + duration(removed) {
      heard(before + after, at - duration(removed)) == heard(before + (removed + after), at)
    }
  } by {
    heard_in_parts(before, after, at - duration(removed))
    heard_in_parts(before, removed + after, at)
  }
}
