import test_tabs
import ../console { mend, open_after, open_records, search, text_of }

test "a search finds a row by its change and its grade now, as well as the rest" with test_tabs {
  set_time_limit(120s)
  tab = open_after(90, decisions: mend())
  open_records(tab, "Changed grades")
  for (words, count) in [
    ("", 91),
    ("part_hour regrade", 91),
    ("+15", 27),
    ("−15", 64),
    ("-15", 64),
    ("Provisional", 49),
    ("Waiting", 42),
  ] {
    search(tab, words)
    expect text_of(tab, "#records [role=status]") == "1–10 of {count}"
  }
}
