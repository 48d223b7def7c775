// Reads files for their checksums. A size or a time is never taken as a sign that a file is whole.
import codec
import file_details
import io
import sha256
import system { FsError }
import tasks
import unix { FileInfo }
import ./receipt { Details, Output }

pub fn of_open_file(file: io.File) -> Text {
  var hash = sha256.Sha256.new()
  file.read_with(chunk => {
    if not tasks.yield_now() { fail file.error(:canceled) }
    hash.add(chunk)
  })

  codec.hex(hash.digest())
}

// Whether an attribute is out of reach, and not just hidden by a passing fault.
fn means_unreadable(reason: FsError) -> Bool {
  reason is :missing | :denied | :too_large | :invalid | :unsupported
}

fn of_attributes(file: io.File) -> Text? {
  names = file_details.attributes(file) catch e {
    if not means_unreadable(e.reason) { fail e }
    if e.reason is not :unsupported { return none }
    []  // This disk has none.
  }

  var hash = sha256.Sha256.new()
  for name in names.sorted() {
    value = match FileInfo.get_attribute(file.handle, try name.utf8()) {
      :ok(value) => value
      :failed(reason) => if means_unreadable(reason) {
        return none
      } else {
        fail file.error(reason)
      }
    }

    hash.add(sha256.sha256(name))
    hash.add(sha256.sha256(value))
  }

  codec.hex(hash.digest())
}

// Reads a regular file inside the project, following no link.
pub fn of_file(project: io.Folder, path: Str) -> Details {
  claim before io.Folder.open(_, opened) { opened == path }
  claim if succeeds {
    last of_open_file returned sha256 and sha256 == result.sha256
  }

  claim if succeeds {
    last of_attributes returned attributes and attributes == result.attributes
  }

  claim if succeeds {
    last file_details.metadata_of returned metadata
      and result.mode == metadata.mode
      and result.user == metadata.user
      and result.group == metadata.group
  }

  file = project.open(path)
  sha256 = of_open_file(file)
  metadata = file_details.metadata_of(file)
  Details {
    sha256,
    mode: metadata.mode,
    user: metadata.user,
    group: metadata.group,
    attributes: of_attributes(file),
  }
}

fn of_output(project: io.Folder, path: Str) -> Output {
  Output { path, details: of_file(project, path) catch io.Error { reason: :missing, .. } { none } }
}

pub fn of_outputs(project: io.Folder, paths: [Text]) -> List<Output> {
  claim if succeeds { result.map(output => output.path) == paths }
  claim if succeeds {
    every output in result {
      if output.details is some(details) { of_file(_, output.path) returned details }
    }
  }

  // An output is only called missing if it is, and not if it just couldn't be read.
  claim if succeeds {
    every output in result {
      if output.details is none {
        of_file(_, output.path) failed io.Error { reason: :missing, .. }
      }
    }
  }

  var outputs = List<Output>()
  for path in paths { outputs.push(of_output(project, path)) }
  outputs
}
