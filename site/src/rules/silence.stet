// How long students went without hearing anything.
import ./folder { Folder }

// The longest stretch in which any one student had a new attempt waiting or running, and got no
// result for one. A stretch isn't counted until it has ended.
pub fn longest_silence(folders: [Folder]) -> Int { folders.flat_map(silences).max() else 0 }

// A student waits for each result from when its attempt was sent, or the first that was skipped for
// it. Their other results cut that wait into silences, and needn't come in order.
fn silences(folder: Folder) -> List<Int> {
  var waits = List<(Int, Int)>()
  for index, attempt in folder.attempts {
    :reported(report) = attempt.stage else continue
    waits.push((folder.attempts[folder.place_taken_by(index)].submitted_at, report.at))
  }

  results = waits.map(((_, until)) => until).sorted()
  var found = List<Int>()
  for (since, until) in waits {
    var quiet_since = since
    for at in results.filter(it => since < it <= until) {
      found.push(at - quiet_since)
      quiet_since = at
    }
  }

  found
}
