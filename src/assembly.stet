// Puts files back together from the archive, and saves them.
import io
import ./archive { Archive }
import ./mission { FileId, Mission }
import ./portions { Payload, Portion }
import ./scenario { Scenario }
import ./simulation
import ./tally { FileTally }

// A file's portions in order, with zeros in place of those that are missing.
pub fn assemble(mission: Mission, archive: Archive, file: FileId) -> List<Payload> {
  claim result.size == mission.portion_count(file)
  claim every index, payload in result {
    if archive.portions.get(Portion { file, index }) is some(stored) { payload == stored.payload }
  }

  var payloads = portions.zeros(mission.files[file].bytes, mission.portion_bytes)
  for index in 0..payloads.size {
    if archive.portions.get(Portion { file, index }) is some(stored) {
      payloads[index] = stored.payload
    }
  }

  payloads
}

// After any run, a file that's called complete is the one that was recorded.
pub proof fn complete_is_original(scenario: Scenario, seed: Int, file: FileId) {
  require 0 <= file < scenario.mission.files.size and file < scenario.logs.size
  require scenario.logs[file].size == scenario.mission.portion_count(file)

  claim if simulation.run(scenario, seed) returns outcome
      and tally.files(scenario.mission, outcome) returns tallies
      and assemble(scenario.mission, outcome.archive, file) returns assembled {
    not tallies[file].is_complete() or assembled == scenario.logs[file]
  }
}

// The folder has to be new or empty, so that no input is overwritten, and no file from an earlier
// run passes for this one's.
pub fn save_all(folder: Path, mission: Mission, archive: Archive, files: [FileTally]) {
  io.make_folders(folder)
  _lock = io.lock("{folder}/")
  if not io.list_names(folder).is_empty() { fail io.error(folder, :not_empty) }

  // A disk may take two names for one, as a Mac's does if they differ only in case. One save could
  // then replace an earlier file, or take it for its own unfinished one and remove it.
  var saved = List<Path>()
  for file in files {
    if not file.is_complete() and file.last_stored_at is none { continue }
    subfolder: Path = if file.is_complete() { "{folder}/complete" } else { "{folder}/partial" }
    io.make_folders(subfolder)
    path: Path = "{subfolder}/{mission.files[file.file].name}"
    if io.exists(path) { fail io.error(path, :exists) }
    io.save_with(path, add => {
      for payload in assemble(mission, archive, file.file) { payload.write(add) }
    })

    saved.push(path)
  }

  for path in saved {
    if not io.exists(path) { fail io.error(path, :missing) }
  }
}
