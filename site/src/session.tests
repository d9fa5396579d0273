// Saving the job, and loading it again.
import test_tabs { css }
import ./crew { at_first_lift, heading, opened_with, record, saved_at_the_top, set_seats }

with test_tabs

test "a reload comes back to the same step, with nothing ticked" {
  tab = at_first_lift()
  record(tab, [("A1", "3.5")])
  tab.click("A1 is done")
  tab.reload()
  expect heading(tab) == "Pack under A1" and tab.is_disabled("Confirm the packing")
}

test "a halt still shows when the browser can't save it" {
  tab = at_first_lift()
  tab.set_storage_full(true)
  record(tab, [("A1", "9")])
  expect heading(tab) == "Stop all jacks"
}

test "a saved job that breaks a rule isn't followed" {
  (honest, forged) =
    each((`"to":350`, `"to":450`), (`"heights":[0,0,0,0]`, `"heights":[0,0,0,900]`))
  tab = at_first_lift()
  saved = tab.stored(:unsent, "job") else ""
  expect saved.contains(honest)
  tab.store(:unsent, "job", saved.replace(honest, forged))
  tab.reload()
  expect heading(tab) == "" and tab.has_text(css("main"), "The saved job couldn't be read.")
}

test "a saved job whose seats couldn't be so isn't followed" {
  tab = opened_with(saved_at_the_top)
  set_seats(tab, ["1", "0", "0", "0", "0", "0"])
  saved = tab.stored(:unsent, "job") else ""
  forged = each("-1,0,0,0,0,0", "351,0,0,0,0,0", "0,0,0,0,0", "1551,1551,1551,1551,1551,1551")
  tab.store(:unsent, "job", saved.replace(`"seats":[100,0,0,0,0,0]`, `"seats":[` + forged + "]"))
  tab.reload()
  expect heading(tab) == "" and tab.has_text(css("main"), "The saved job couldn't be read.")
}
