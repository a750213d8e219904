import test_tabs { becomes_true, css }
import ./helpers/page { is_chosen, open_calm }

with test_tabs

test "the sound is off until it's asked for, and plays through a shake without an error" {
  set_time_limit(120s)
  tab = open_calm()
  expect not is_chosen(tab, "Sound")
  tab.click("Sound")
  tab.click("Island")
  tab.click("Shake")
  expect becomes_true(8s, () => tab.texts(css(".activity")).has("flying"))
  expect is_chosen(tab, "Sound") and tab.browser_messages().is_empty()
  tab.click("Sound")
  expect not is_chosen(tab, "Sound")
}
