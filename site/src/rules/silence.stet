// How long students went without hearing anything.
import ./folder { Folder }

// The longest stretch in which any one student had a new attempt waiting or running, and got no
// result for one. A stretch that's still going on isn't counted in full.
pub fn longest_silence(folders: [Folder]) -> Int { folders.flat_map(silences).max() else 0 }

// A student waits for each result from when its attempt was sent, or the first that was skipped for
// it. A skip ends a wait too, since a reused attempt may leave them nothing else to wait for. Their
// results cut each wait into silences, and needn't come in order.
fn silences(folder: Folder) -> List<Int> {
  var waits = List<(Int, Int)>()
  for index, attempt in folder.attempts {
    until = match attempt.stage {
      :waiting => continue
      :skipped(at) => at
      :reported(report) => report.at
    }

    waits.push((folder.attempts[folder.place_taken_by(index)].submitted_at, until))
  }

  results = folder.attempts.filter_map(it => it.reports().first()?.at).sorted()
  var found = List<Int>()
  for (since, until) in waits {
    var quiet_since = since
    for at in results.filter(it => since < it <= until) {
      found.push(at - quiet_since)
      quiet_since = at
    }

    found.push(until - quiet_since)
  }

  found
}
