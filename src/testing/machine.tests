// Follows each copy of the header through the system's cache and onto the disk, which FakeDisk only
// does for a whole file.
import system { FakeDisk }
import ../checker
import ../clips { Clip }
import ../header
import ../page { page_size }
import ../recovery { main_copy, spare_copy }
import ../store
import ../timeline
import ./file_bytes { Place, after_headers, page_in }
import ./requests { attempt }
import ./watched_disk { Call, WatchedDisk }

// This only says which fake `Fs` is. The disk itself is the calling test's.
with Fs, Disk, FileInfo, FileControl = FakeDisk.new()

const most_syncs = 7
pub const noise: List<u8> = List.filled(page_size, u8('x'))

// A copy that isn't dirty can still differ from the disk's, if its sync failed.
pub data HeaderCopy { cached: List<u8>, on_disk: List<u8>, is_dirty: Bool = false }

pub fn HeaderCopy.new(bytes: [u8]) -> HeaderCopy { HeaderCopy { cached: bytes, on_disk: bytes } }

// What becomes of a write that hadn't reached the disk.
pub type Fate = saved | lost | torn

fn HeaderCopy.flush(edit self, fate: Fate) {
  if @is_dirty and fate is :saved { @on_disk = @cached }
  if @is_dirty and fate is :torn { @on_disk = noise }
  @is_dirty = false
}

pub fn HeaderCopy.evict(edit self) {
  if not @is_dirty { @cached = @on_disk }
}

// How an edit ends. Its syncs are counted from 1.
pub type Ending = finishes | killed_at(sync: Int) | fails_at(sync: Int, Fate)

// What one of an edit's syncs does with the writes before it. A kill leaves them waiting.
fn Ending.fate_at(self, sync: Int) -> Fate? {
  match self {
    :killed_at(last) if last == sync => none
    :fails_at(last, fate) if last == sync => fate
    else => :saved
  }
}

// A file with one clip, of 1000 samples at first. Each edit cuts from its start.
pub data Machine {
  copies: List<HeaderCopy>,
  pages: List<u8>,
  allowed: List<Int> = [1000],  // the lengths that the edits' answers leave possible
  is_mending: Bool = false,     // whether an edit has met damage, and none has finished since
}

fn Machine.flush(edit self, fate: Fate) {
  for edit each_copy in @copies { each_copy.flush(fate) }
}

pub fn Machine.new(keep: header.Keep) -> Machine {
  store.create("t", 4, keep)
  _ = timeline.apply("t", [:insert(0, Clip { recording: 1, start: 0, length: 1000 })])
  saved = HeaderCopy(page_in(Fs.files["t"], main_copy))
  Machine { copies: [saved, saved], pages: after_headers(Fs.files["t"]) }
}

// Gives the file the bytes that a command would read.
pub fn Machine.mount(self) {
  Fs.files["t"] = concat([@copies[0].cached, @copies[1].cached, @pages])
}

// Makes an edit. `failing_read` is a copy of the header that it can't read.
pub fn Machine.cut(edit self, length: clips.Length, ending: Ending, failing_read: Place? = none) {
  @mount()
  var disk = WatchedDisk {}
  if ending is :killed_at(sync) | :fails_at(sync, _) { disk.failing_sync = sync }
  if failing_read is some(place) { disk.bad_pages = [place] }
  is_garbled = @copies.any(each_copy => each_copy.cached == noise)
  if is_garbled or failing_read is not none { @is_mending = true }

  answer = with Disk = edit disk { attempt("t", :apply([:cut(0, length)])) }
  @follow(disk.calls, ending)
  if answer is :acknowledged(saved) {
    expect if @is_mending { disk.syncs() <= most_syncs } else { disk.syncs() == 5 }
    (@allowed, @is_mending) = ([saved.samples], false)
  } else {
    expect disk.failing_sync == disk.syncs()
  }

  if answer is :in_doubt {
    offered = header.decode(@copies[spare_copy].cached) else panic("the spare was written")
    @allowed.push(offered.samples())
  }

  @pages = after_headers(Fs.files["t"])
}

// Takes each copy through an edit's writes and syncs.
fn Machine.follow(edit self, calls: [Call], ending: Ending) {
  var syncs = 0
  for call in calls {
    match call {
      :read(_, _) => {}
      :write(at, bytes) => if edit @copies.get(at / page_size) is some(written) {
        (written.cached, written.is_dirty) = (bytes, true)
      }
      :sync(is_file) => {
        syncs += 1
        if is_file and ending.fate_at(syncs) is some(fate) { @flush(fate) }
      }
    }
  }
}

pub fn Machine.cut_power(edit self, main: Fate, spare: Fate) {
  @copies[main_copy].flush(main)
  @copies[spare_copy].flush(spare)
  for edit each_copy in @copies { each_copy.evict() }
}

pub fn Machine.is_sound(self) -> Bool {
  @mount()
  report = checker.check("t") catch _ { return false }
  @allowed.has(report.samples)
}

pub type Event =
  | cut(Ending)
  // The copy's bytes are unharmed, and can be read again later.
  | cut_with_read_error(Place, Ending)
  | write_back(Place)
  | evict(Place)
  | garble(Place)
  | power_cut(main: Fate, spare: Fate)

// Which copies can be damaged: either by garbling, or one by both garbling and read errors.
pub type Weakness = either | one(Place)

pub fn all_events(weakness: Weakness) -> List<Event> {
  var endings: List<Ending> = [:finishes]
  for sync in 1..=most_syncs {
    endings.push(:killed_at(sync))
    endings.append(Fate.all.map(fate => :fails_at(sync, fate)))
  }

  var events = endings.map(ending => Event.cut(ending))
  for place in 0..2 {
    events.extend([:write_back(place), :evict(place)])
    if weakness is :either or weakness == :one(place) { events.push(:garble(place)) }
    if weakness == :one(place) {
      events.append(endings.map(ending => :cut_with_read_error(place, ending)))
    }
  }

  for main in Fate.all {
    events.append(Fate.all.map(spare => :power_cut(main, spare)))
  }

  events
}

// No program could survive losing both copies, so one is only damaged while the other is safe.
fn Machine.can_lose(self, place: Place) -> Bool {
  @copies[1 - place].on_disk != noise and not @copies[1 - place].is_dirty
}

pub fn Machine.undergo(edit self, event: Event) {
  match event {
    :cut(ending) => @cut(1, ending)
    :cut_with_read_error(place, ending) => if @can_lose(place) { @cut(1, ending, place) }
    :write_back(place) => @copies[place].flush(:saved)
    :evict(place) => @copies[place].evict()
    :garble(place) => if @can_lose(place) { @copies[place] = HeaderCopy(noise) }
    :power_cut(main, spare) => @cut_power(main, spare)
  }
}

// The words that tell headers apart: the number of edits, and the two that recovery keeps.
const telling_words = [3, 11, 12]

// Those grow without end, so two machines count as the same if each word's values are in the same
// order.
pub fn Machine.shape(self) -> List<Bool> {
  headers = @copies.flat_map(each_copy => [each_copy.cached, each_copy.on_disk])
  var shape = headers.map(bytes => bytes == noise) + @copies.map(each_copy => each_copy.is_dirty)
  shape.push(@is_mending)
  for word in telling_words {
    values = headers.map(bytes => bytes.load_le64(8 * word))
    for value in values { shape.append(values.map(other => other < value)) }
  }

  shape
}
