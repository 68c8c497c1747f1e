// The example under "Running it" in README.md, step by step. Change the two together.
import test_tabs { css, open_tab }
import server/scenarios { becomes_true }
import ./main { play }
import ./scenes/students { move }
import ./scenes/users { join_by_form, sign_in_by_form }

test "the example in README.md runs as it's shown" with scenarios, test_tabs {
  set_time_limit(2m)
  play(() => {
    desk = open_tab("/")
    sign_in_by_form(desk, "admin", "a-password")
    desk.type("Name of a new class", "Monday")
    desk.click("Start the class")
    code = desk.texts(css(".join-code code"))[0]
    for button in ["Start from the sample", "Open to the class", "Open it"] { desk.click(button) }

    tab = open_tab("/", browser: "private window")
    join_by_form(tab, "ann")
    tab.type("Class code", code)
    tab.click("Join the class")
    expect tab.is_visible("Taught by Admin")
    tab.click("The Mary Sullivans of Kilbrannock")

    move(tab, 1, "Someone new")
    expect tab.texts(css(".person h3, .born")) == ["Person A", "Born 1851"]
    for number in [5, 7] { move(tab, number, "Person A") }
    move(tab, 2, "can't fit")
    expect tab.count(css(".warning-line")) == 2
    expect tab.is_visible("Entries 1 and 2 are both baptisms, and nobody is baptized twice.")
    move(tab, 2, "Someone new")
    for number in [9, 13] { move(tab, number, "Person B") }
    tab.click("Hand in")
    tab.click("Hand it in")
    expect tab.texts(css(".score strong, .score dd")) == ["27%", "6", "0", "16"]
    expect tab.is_visible("Person A has only part of a life.")

    desk.click("Class results")
    expect desk.texts(css(".standings tbody tr")) == ["ann 6 of 16 27%"]
    expect desk.texts(css(".confused .entry-number"))[..2] == ["12", "15"]
    expect desk.texts(css(".wrong-pairs"))[..3] == ["4", "4", "3"]
    desk.click("Close the exercise")
    desk.click("Close it")
    line = "Mary of Gortnagree is split between Person A (entries 1, 5 and 7) and unsorted entries 12 and 15."
    expect becomes_true(15s, () => tab.is_visible(line) and tab.is_visible("The true lives"))
  })
}
