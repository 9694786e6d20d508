import test_tabs { css }
import ./console { open_after, text_of }

with test_tabs

test "the help explains each choice of credit" {
  set_time_limit(120s)
  tab = open_after(0)
  tab.click("How it works")
  expect text_of(tab, "#coverages b") == "Nobody. | Right code failed. | Anyone misled."
  expect tab.has_text(css(".help"), "Awaiting audit")
}
