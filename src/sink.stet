// Where output goes, in a form that can be written to while the other cores make more. The function
// that io.save_or_print hands out can't be.
import file_changes { Writer }
import io

pub type Sink =
  | stdout
  | file(Writer)
  | kept(List<u8>)  // For any other output, such as a named pipe, the bytes wait here for a flush.

// A program that has lost too much output is stopped, so large writes can't wait for a flush.
const large_write = 64 << 10

fn fail_if_lost() {
  if Stdout.flush() is :failed(reason) and reason is not :busy {
    fail io.Error { path: "standard output", reason }
  }
}

pub fn Sink.add(edit self, bytes: [u8]) {
  match edit self {
    :stdout => {
      Stdout.write(bytes)
      if bytes.size >= large_write { fail_if_lost() }
    }
    :file(writer) => writer.add(bytes)
    :kept(waiting) => waiting.extend(bytes)
  }
}

// Passes on any bytes that are waiting, and fails if output has been lost.
pub fn Sink.flush(edit self, add: fn([u8]) fails io.Error) {
  match edit self {
    :stdout => fail_if_lost()
    :file(_) => {}
    :kept(waiting) => {
      add(waiting)
      waiting.clear()
    }
  }
}

// Does what io.save_or_print does. `fill` gets the sink and the function to flush it with, and has
// to give the sink back.
pub fn save_or_print<E>(
  out: Path?,
  fill: fn(take Sink, fn([u8]) fails io.Error) -> Sink fails E | io.Error,
) {
  if out is some(path) and is_plain_file(path) {
    return file_changes.save_by_writer(path, f: (edit writer) => {
      :file(filled) = fill(:file(writer.take()), _ => {}) else panic("the sink was swapped")
      writer = filled
    })
  }

  io.save_or_print(out, add => {
    var filled = fill(if out is none { :stdout } else { :kept([]) }, add)
    filled.flush(add)
  })
}

// A name that's free counts as one.
fn is_plain_file(path: Path) -> Bool {
  stat = io.stat_no_follow(path) catch _ { return false }
  stat is none or stat?.kind == :file
}
