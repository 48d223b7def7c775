// Reads files for their checksums. A size or a time is never taken as a sign that a file is whole.
import codec
import file_details
import io
import sha256
import system
import ./receipt { Checksum, Output }

fn sha256_of(file: io.File) -> Text {
  var hash = sha256.Sha256.new()
  file.read_with(chunk => hash.add(chunk))
  codec.hex(hash.digest())
}

// An input may be anywhere, as a compiler or a system header is, and may be behind a link.
pub fn of_input(path: Str) -> Checksum {
  file = file_details.open_regular_file(system.any_path(path)) catch e {
    fail io.Error { ..e, path }  // Spelled as in the Wholefile.
  }

  Checksum { path, sha256: sha256_of(file) }
}

// Reads a regular file inside the project, following no link.
pub fn of_file(project: io.Folder, path: Str) -> Text { sha256_of(project.open(path)) }

pub fn of_output(project: io.Folder, path: Str) -> Output {
  sha256 = of_file(project, path) catch io.Error { reason: :missing, .. } {
    return Output { path, sha256: none }
  }

  Output { path, sha256 }
}
