// The files that a run leaves for the developer. Each run has a new folder, so nothing is
// overwritten.
import io

pub data RunFolder { path: Path }

// Claims the first free run-N in `parent`, by saving the input there.
pub fn RunFolder.create(parent: Path, input: [u8]) -> RunFolder {
  var number = 0
  loop {
    number += 1
    folder = RunFolder { path: "{parent}/run-{number}" }
    if io.exists(folder.path) { continue }
    io.make_folders(folder.path)

    // A run that started at the same time may have got here first.
    io.save_new(folder.input(), input) catch io.Error { reason: :exists, .. } { continue }
    return folder
  }
}

pub fn RunFolder.input(self) -> Path { "{@path}/input.wav" }

pub fn RunFolder.job(self, bug: Int) -> Path { "{@path}/bug-{bug}.json" }
pub fn RunFolder.reference_job(self, bug: Int) -> Path { "{@path}/bug-{bug}-reference.json" }
pub fn RunFolder.output(self, bug: Int) -> Path { "{@path}/bug-{bug}.wav" }
