import test_tabs { css }
import server/scenarios
import ./account { signed_in }
import ./main { play }

test "a manager adds and renames desks, and no two share a name" with scenarios, test_tabs {
  play(() => {
    tab = signed_in("admin").open_tab("/newsroom")
    expect tab.has_text(css("main"), "There are no desks yet.")
    for name in ["Sports", "Metro", " sports"] {
      tab.type("New desk", name)
      tab.click("Add desk")
    }

    expect tab.is_visible("There's already a desk with that name.")
    tab.click("Rename Sports")
    tab.type("Desk name", "Arts")
    tab.click("Save name")
    expect tab.texts(css(".list strong")) == ["Arts", "Metro"]
  })
}
