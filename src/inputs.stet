// Opens the input files, which a planner may be saving again while they're read.
import io

// `reader` reads `file`, if there is one. A pipe has none.
pub data Input { name: Text, file: read io.File?, reader: io.Reader }

// Passes a file to `read`, or standard input if there's no path. It fails if the file changes
// meanwhile, since `read` may have had a part of each version.
pub inline fn with_input<T: Owned, E>(
  name: Str,
  path: Path?,
  read: fn(take Input) -> T fails E | io.Error,
) -> T {
  file = if path is some(named) { io.open(named) } else { io.open_stdin() }
  opened = file else return read(Input { name, file: none, reader: io.stdin() })
  if opened.stat().kind is not :file {
    return read(Input { name, file: none, reader: opened.reader() })
  }

  // A reader stops at the size that it first sees, so it's made once the file is being watched.
  opened.fail_if_changed(() => read(Input { name, file: opened, reader: opened.reader() }))
}
