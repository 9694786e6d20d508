import test_tabs { css }
import ./console { give_credit, mend, open_after, open_records, search, text_of }

with test_tabs

// The columns that a search leaves out on purpose.
const unsearched: List<Text> = ["At", "Attempt", "Submitted", "Result due", "Why there", "Skip"]

test "in every table, a row is found by a search for all that it shows" {
  set_time_limit(480s)
  tab = open_after(90, decisions: mend())
  give_credit(tab, "Anyone misled")
  open_records(tab, each("Queue", "Students", "Changed grades", "Misled"))
  headings = tab.texts(css("#records thead th"))
  cells = tab.texts(css("#records tbody tr > *"))
  expect cells.size == 10 * headings.size
  for row in cells.chunks(headings.size) {
    var words = List<Text>()
    for i, heading in headings {
      if not unsearched.has(heading) { words.push(row[i]) }
    }

    search(tab, words.join(" "))
    expect text_of(tab, "#records tbody tr > *").contains(row.join(" | "))
  }
}
