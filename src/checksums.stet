// Reads files for their checksums. A size or a time is never taken as a sign that a file is whole.
import codec
import io
import sha256
import tasks
import ./receipt { Output }

pub fn of_open_file(file: io.File) -> Text {
  var hash = sha256.Sha256.new()
  file.read_with(chunk => {
    if not tasks.yield_now() { fail file.error(:canceled) }
    hash.add(chunk)
  })

  codec.hex(hash.digest())
}

// Reads a regular file inside the project, following no link.
pub fn of_file(project: io.Folder, path: Str) -> Text {
  claim before io.Folder.open(_, opened) { opened == path }
  claim if succeeds { last of_open_file returned sha256 and sha256 == result }

  of_open_file(project.open(path))
}

fn of_output(project: io.Folder, path: Str) -> Output {
  sha256 = of_file(project, path) catch io.Error { reason: :missing, .. } {
    return Output { path, sha256: none }
  }

  Output { path, sha256 }
}

pub fn of_outputs(project: io.Folder, paths: [Text]) -> List<Output> {
  claim if succeeds { result.map(output => output.path) == paths }
  claim if succeeds {
    every output in result {
      if output.sha256 is some(sha256) { of_file(_, output.path) returned sha256 }
    }
  }

  // An output is only called missing if it is, and not if it just couldn't be read.
  claim if succeeds {
    every output in result {
      if output.sha256 is none {
        of_file(_, output.path) failed io.Error { reason: :missing, .. }
      }
    }
  }

  var outputs = List<Output>()
  for path in paths { outputs.push(of_output(project, path)) }
  outputs
}
