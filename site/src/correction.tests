import test_tabs { wait }
import ./helpers { headline, open_first_deal }

with test_tabs

test "Ines takes three seconds over an opening letter whatever is picked, and other thinking 1.4" {
  tab = open_first_deal()
  tab.click("BEAM")
  wait(2s)
  tab.click("BLOOM")
  wait(0.95s)
  expect headline(tab) == "You played B. Ines is thinking…"
  wait(0.1s)
  expect headline(tab) == "Ines played L. Otto is thinking…"
  wait(1.3s)
  expect headline(tab) == "Ines played L. Otto is thinking…"
  wait(0.1s)
  expect headline(tab) == "Otto played O. Your turn."

  tab.press("?")
  wait(1.35s)
  expect headline(tab) == "You played a blank as O. Ines is thinking…"
  wait(0.1s)
  expect headline(tab) == "BLOOM! The puppet stoops to smell a rose."
}
