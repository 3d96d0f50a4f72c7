// The example that README.md begins with, step by step.
import test_tabs { css, open_tab }
import server/scenarios { wait }
import ./account { sign_in_by_form }
import ./main { play }

with scenarios, test_tabs

test "a new warden takes a rhino from an empty park to a visitor's screen" {
  play(() => {
    tab = open_tab("/")
    tab.click("Staff sign-in")
    sign_in_by_form(tab, "warden", "a-password")

    tab.click("Park")
    places = [("New region", "East"), ("New area in East", "Halali")]
      + ["Goas", "Nuamses", "Salvadora"].map(it => ("New water hole in Halali", it))
    for (field, name) in places {
      tab.type(field, name)
      tab.press("enter")
    }

    for link in ["Animals", "Add a species"] { tab.click(link) }
    tab.type("Name", "Black rhino")
    tab.type("Delay in days", "14")
    tab.type("Water holes to hide among", "3")
    tab.click("Add species")

    for link in ["Log", "Log a sighting"] { tab.click(link) }
    tab.type("Species", "Black rhino")
    tab.type("Water hole", "Salvadora")
    tab.type("Day", "2026-12-01")
    tab.click("Log it")

    wait(1s)
    tab.click(css("a[href='/review']"))
    expect tab.texts(css("option"))[0] == "Halali area (3 water holes)"
    tab.click("Release Black rhino at Salvadora")

    tab.click("Sign out")
    expect tab.is_visible("Staff sign-in")
    expect [".report h3", ".report time", ".report .location"].flat_map(it => tab.texts(css(it)))
      == ["Black rhino × 1", "Dec 1, 2026", "Halali area, among 3 water holes"]
  })
}
