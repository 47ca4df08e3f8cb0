// The way from bytes to an Overlay, for the base and for a text that a shell sends. Both limit the
// size, check the encoding and turn each CR LF into an LF, and then go through the one parser. That
// refuses any CR that's left, so line endings mustn't be converted a second time.
import io
import scan
import tasks
import server/listener
import ./board { Loaded }
import ./names
import ./overlay { Overlay, max_source_size }
import ./protocol { TextCommand }

pub fn read_file(path: Path) -> Overlay {
  text = io.read_text(path, max_source_size)
  overlay.parse(text.replace("\r\n", "\n"))
}

// Why a load or a replace is refused before it reaches the board.
pub type Rejection = too_large | invalid_name | not_utf8 | malformed(scan.ParseError)

pub Rejection is Shown {
  fn text(self) -> Text {
    match self {
      :too_large => "an overlay may have at most {max_source_size} bytes"
      :invalid_name => "that isn't a valid name for an overlay"
      :not_utf8 => "the overlay isn't UTF-8"
      :malformed(error) => "line {error.line}, column {error.column}: {error.message}"
    }
  }
}

// Reads the text that follows the command. All of it is read before anything is refused, so that
// the next line is a command.
pub fn receive(edit connection: listener.Connection, command: TextCommand, name: Str) -> Loaded {
  bytes = read_lines(edit connection) else fail Rejection.too_large
  if not takes_name(command, name) { fail Rejection.invalid_name }
  text = bytes.utf8() else fail Rejection.not_utf8

  // A parsed overlay can take dozens of times the memory of its text.
  contents = tasks.isolated(() => Frozen.of(overlay.parse(text))) catch scan.ParseError(error) {
    fail Rejection.malformed(error)
  }

  Loaded { name, contents }
}

// Only a load gives an overlay its name. A replace looks the name up, and so one that isn't valid
// is just one that isn't loaded.
fn takes_name(command: TextCommand, name: Str) -> Bool {
  match command {
    :load => names.is_overlay_name(name)
    :replace => true
  }
}

// Returns the lines before the one with just a dot, each ended by an LF, or none if that's too
// large.
fn read_lines(edit connection: listener.Connection) -> List<u8>? {
  var source = List<u8>(), fits = true
  loop {
    // This drops the line's LF or CR LF.
    line = connection.read_line(max_source_size) catch :too_long {
      connection.skip_line()
      fits = false
      continue
    }

    if line == "." {
      return if fits { source } else { none }
    }

    if source.size + line.size + 1 > max_source_size { fits = false }
    if fits {
      source.extend(line)
      source.push('\n')
    }
  }
}
