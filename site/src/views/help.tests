import test_tabs { css }
import ./console { open_after, text_of }

with test_tabs

test "the help explains each choice of credit" {
  set_time_limit(120s)
  tab = open_after(0)
  tab.click("How it works")
  expect text_of(tab, "#coverages b") == "Nobody. | Right code failed. | Anyone misled."
  expect tab.has_text(css(".help"), "Awaiting audit")
}

test "the help says how long a limited student's attempt is held" {
  set_time_limit(120s)
  tab = open_after(0)
  tab.click("How it works")
  expect text_of(tab, ".help .look-limited")
    == "Limited. Held back for 15 min after each of its student's turns."
}
