// The example in README.md, step by step and in one browser.
import test_tabs { BrowserTab, css, open_tab }
import server/scenarios
import ./account { join_by_form, sign_in_by_form }
import ./main { play }

fn sign_out(tab: BrowserTab) {
  tab.click("Account menu")
  tab.click("Sign out")
}

test "a newcomer who follows the README ends with the shares that it gives"
    with scenarios, test_tabs {
  play(() => {
    tab = open_tab("/")
    join_by_form(tab, "Ann")
    tab.click("Put up a poster")
    tab.type("What are you looking for?", "Green lamp shade")
    tab.type("Reward", "10")
    tab.click("Put it up")

    for (name, button, text) in [
      ("Bo", "Add a fresh tip", "Try the Sunday market"),
      ("Cy", "Build on tip 1", "Ask near the gate"),
      ("Di", "Build on tip 2", "Stall 4 has one for $24"),
    ] {
      sign_out(tab)
      join_by_form(tab, name)
      tab.click("Green lamp shade")
      tab.click(button)
      tab.type("What do you know?", text)
      tab.click("Send tip")
    }

    sign_out(tab)
    sign_in_by_form(tab, "ann", "a-password")
    tab.click("Green lamp shade")
    tab.click("Tip 3 worked")
    tab.click("Yes, I found it")
    expect tab.texts(css("#winning-trail .pin")) == ["1", "2", "3"]
    expect tab.texts(css("#winning-trail .shares :is(.name, strong)"))
      == ["Bo", "$3.33", "Cy", "$3.33", "Di", "$3.34"]
    tab.click("Settle up")
    expect tab.is_visible("I've sent it: Di, Green lamp shade")
  })
}
