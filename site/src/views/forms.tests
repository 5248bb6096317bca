// A form can stay open for as long as she likes, while another tab goes on changing things.
import test_tabs { BrowserTab, css, open_tab, wait }
import ../steps { problem }

with test_tabs

test "saving a new target doesn't take back the undo time that another tab has set" {
  (tab, other) = (open_tab("/"), open_tab("/"))
  tab.click("Change the patch")
  other.click("Change the patch")
  other.type("Hours to undo it", "2")
  other.click("Save")
  wait(1s)
  tab.type("Target in hours", "100")
  tab.click("Save")
  wait(1s)
  expect other.is_visible("Each server needs 2 h of downtime + 2 h to undo.")
  expect problem(tab)
    == "Another tab has changed the patch to 2 h of downtime + 2 h to undo, with a target of 168 h. Save again to replace that."

  tab.click("Save")
  wait(1s)
  expect other.is_visible("Each server needs 2 h of downtime + 1 h to undo.")
  expect other.is_visible("Done within 4 d 4 h")
}
