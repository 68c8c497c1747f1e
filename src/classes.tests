import test_tabs { css, open_tab }
import server/scenarios
import ./account { join_by_form, joined }
import ./main { play }
import ./people { invited }

test "a tutor starts classes, and sees the newest first" with scenarios, test_tabs {
  play(() => {
    tab = invited("nora", :tutor).0.open_tab("/")
    for title in ["Autumn evenings", "Spring mornings"] {
      tab.type("Name of the class", title)
      tab.click("Start a class")
    }

    expect tab.texts(css(".classes h2")) == ["Spring mornings", "Autumn evenings"]
  })
}

test "a student can't start a class" with scenarios, test_tabs {
  play(() => {
    tab = open_tab("/")
    join_by_form(tab, "ann")
    expect tab.is_visible("Your classes") and not tab.is_visible("Start a class")
    expect joined("bo").send(Server.classes.start("Mine")) fails e and e.kind is :forbidden
  })
}
