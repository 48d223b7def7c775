// Reads inputs for a whole build, declared and found alike.
import ./inputs { Reading }

pub type Reader {
  latest: Map<Text, Reading>,  // Each input's last reading, since many steps may share one.
}

pub fn Reader.new() -> Reader { Reader { latest: Map() } }

pub fn Reader.read(edit self, path: Str) -> Reading {
  claim if succeeds {
    inputs.read(path, _) returned result and result.checksum.path == path
  }

  reading = inputs.read(path, @latest.get(path))
  @latest[path] = reading
  reading
}
