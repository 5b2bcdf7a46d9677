// Follows "Play a question" in README.md, step by step.
import test_tabs { BrowserTab, css, open_tab }
import server/scenarios { wait }
import ./helpers/accounts { join_by_form, sign_in_by_form }
import ./helpers/forms { type_range }
import ./main { play }

const template = "Tomorrow's strongest gust at the airport"

fn sign_out(tab: BrowserTab) {
  tab.click("Your account")
  tab.click("Sign out")
}

test "the README's example ends with the totals that it gives" with scenarios, test_tabs {
  play(() => {
    tab = open_tab("/")
    sign_in_by_form(tab, "admin", "a-password")
    tab.click("Post a question")
    tab.click(template)
    tab.type("Deadline", "2027-03-01T09:10")
    tab.click("Post")
    sign_out(tab)

    for (name, low, high) in [("Ann", "30", "40"), ("Bo", "42", "45")] {
      join_by_form(tab, name)
      tab.click(template)
      type_range(tab, low, high)
      tab.click("Seal my range")
      sign_out(tab)
    }

    wait(10m)
    sign_in_by_form(tab, "admin", "a-password")
    tab.click(template)
    expect tab.texts(css(".who")) == ["Ann 30 to 40 kt", "Bo 42 to 45 kt"]
    tab.type("Reading (kt)", "40")
    tab.click("Record the reading")
    tab.click("Standings")
    expect tab.texts(css("tbody a, tbody strong")) == ["Ann", "10", "Bo", "23"]
  })
}
