// Reads files for their checksums. A size or a time is never taken as a sign that a file is whole.
import codec
import file_details
import io
import sha256
import tasks
import ./receipt { Output }

const owner_may_execute = 0o100

// All that counts of an output's file.
pub data Found { sha256: Text, is_executable: Bool, mode: Int }

pub fn of_open_file(file: io.File) -> Text {
  var hash = sha256.Sha256.new()
  file.read_with(chunk => {
    if not tasks.yield_now() { fail file.error(:canceled) }
    hash.add(chunk)
  })

  codec.hex(hash.digest())
}

// Reads a regular file inside the project, following no link.
pub fn of_file(project: io.Folder, path: Str) -> Found {
  claim before io.Folder.open(_, opened) { opened == path }
  claim if succeeds {
    last of_open_file returned sha256 and sha256 == result.sha256
  }

  // Of the mode's three octal digits, the owner's is odd if the owner may execute the file.
  claim if succeeds {
    last file_details.metadata_of returned metadata
      and result.mode == metadata.mode
      and result.is_executable == (metadata.mode / 64 % 2 == 1)
  }

  file = project.open(path)
  sha256 = of_open_file(file)
  mode = file_details.metadata_of(file).mode
  Found { sha256, is_executable: (mode & owner_may_execute) != 0, mode }
}

fn of_output(project: io.Folder, path: Str) -> Output {
  found = of_file(project, path) catch io.Error { reason: :missing, .. } {
    return Output { path, sha256: none, is_executable: false }
  }

  Output { path, sha256: found.sha256, is_executable: found.is_executable }
}

pub fn of_outputs(project: io.Folder, paths: [Text]) -> List<Output> {
  claim if succeeds { result.map(output => output.path) == paths }
  claim if succeeds {
    every output in result {
      if output.sha256 is some(sha256) {
        any of_file(_, path) returned found {
          path == output.path
            and found.sha256 == sha256
            and found.is_executable == output.is_executable
        }
      }
    }
  }

  // An output is only called missing if it is, and not if it just couldn't be read.
  claim if succeeds {
    every output in result {
      if output.sha256 is none {
        of_file(_, output.path) failed io.Error { reason: :missing, .. }
      }
    }
  }

  var outputs = List<Output>()
  for path in paths { outputs.push(of_output(project, path)) }
  outputs
}
