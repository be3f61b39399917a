// Each command that edits a file, as a value that tests can draw, keep and compare.
import io
import ../store
import ../timeline { Edit, Saved }

pub type Request = apply(List<Edit>) | undo | redo | forget

pub fn perform(path: Path, request: Request) -> Saved {
  match request {
    :apply(changes) => timeline.apply(path, changes)
    :undo => timeline.take_step(path, :undo)
    :redo => timeline.take_step(path, :redo)
    :forget => timeline.forget(path)
  }
}

// What the user is told of a valid request, on a disk that may fail.
pub type Answer = acknowledged(Saved) | not_made | in_doubt

pub fn attempt(path: Path, request: Request) -> Answer {
  saved = perform(path, request) catch e {
    expect e is io.Error(_) | store.InDoubt(_)
    return if e is io.Error(_) { :not_made } else { :in_doubt }
  }

  :acknowledged(saved)
}
