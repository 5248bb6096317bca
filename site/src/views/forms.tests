// A form can stay open for as long as she likes, while another tab goes on changing things.
import test_tabs { BrowserTab, css, open_tab, wait }
import ../page_helpers { problem }

with test_tabs

test "saving a new target doesn't take back the undo time that another tab has set" {
  (tab, other) = (open_tab("/"), open_tab("/"))
  tab.click("Change the patch")
  other.click("Change the patch")
  other.type("Hours to undo it", "2")
  other.click("Save")
  wait(1s)
  tab.type("Target in hours", "100")
  tab.click("Save")
  wait(1s)
  expect other.is_visible("Each server needs 2 h of downtime + 2 h to undo.")
  expect problem(tab)
    == "Another tab has changed the patch to 2 h of downtime + 2 h to undo, with a target of 168 h. Save again to replace that."

  tab.click("Save")
  wait(1s)
  expect other.is_visible("Each server needs 2 h of downtime + 1 h to undo.")
  expect other.is_visible("Done within 4 d 4 h")
}

// Each step is a control to click, or "Field=text" to type.
fn take_steps(tab: BrowserTab, steps: [Text]) {
  for step in steps {
    (target, typed) = step.cut('=')
    if typed is some(text) { tab.type(target, text) } else { tab.click(target) }
  }

  wait(1s)
}

const forms: List<List<Text>> = [
  ["Change the patch"],
  ["More for orders-reports", "Rename…"],
  ["Edit Repartition"],
  ["Edit Audit"],
]

// The last of these gives the id of orders-reports to another server.
const changes: List<List<Text>> = [
  ["Change the patch", "Hours of work=3", "Save"],
  ["Change the patch", "Target in hours=100", "Save"],
  ["More for orders-reports", "Rename…", "Name=reports", "Save"],
  ["More for orders-reports", "Rename…", "Team to ask for hours=Finance", "Save"],
  ["Edit Repartition", "Hours of work=9", "Save"],
  ["Edit Audit", "Last day=2027-04-09", "Save"],
  ["More for orders-reports", "Remove", "Add a standby", "Name=eu", "Save"],
]

fn entries(tab: BrowserTab) -> List<Text> {
  tab.texts(css(".server .title, .two-lines, #worst-wait footer p, #worst-wait dt"))
}

test "no form's Save takes back another tab's change, or moves anything to another server" {
  (tab, other) = (open_tab("/"), open_tab("/"))
  take_steps(tab, forms[each(0..forms.size)])
  take_steps(other, changes[each(0..changes.size)])
  before = entries(other)

  // A server's form goes with its server.
  if not tab.is_visible("Save") { return }
  take_steps(tab, ["Save"])
  expect before.all(entry => entries(other).has(entry))
  expect not other.has_text(css(".lists"), "eu")
}

test "a form says once that another tab has renamed its server, and can then be saved" {
  (tab, other) = (open_tab("/"), open_tab("/"))
  take_steps(tab, ["Edit Audit", "Name=Tax audit"])
  take_steps(other, ["More for orders-reports", "Rename…", "Name=reports", "Save"])
  tab.click("Save")
  expect problem(tab)
    == "Another tab has changed “orders-reports” to “reports”. Save again if that's the server you mean."
  tab.click("Save")
  expect tab.texts(css("#freezes td:first-child"))
    == ["Product launch Every server", "Tax audit reports"]
}
