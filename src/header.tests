// The header that's above every screen, in site/src/layout.stet.
import test_tabs { css, role }
import server/scenarios
import ./helpers { booked_for_noon, manager, packhouse }
import ./main { play }

test "the header's Calendar link opens the calendar, by mouse, by keyboard and on a phone"
    with scenarios, test_tabs {
  way = each("mouse", "keyboard", "phone")
  play(() => {
    tab = packhouse().pieter.open_tab("/")
    if way == "phone" { tab.resize(390, 800) }
    for screen in ["Runs", "Changes", "Systems", "History"] {
      tab.click(role(:link, screen))
      expect tab.address() == "/{screen.lower_ascii()}"
      if way == "keyboard" {
        tab.press_in("Quiet Hours", "tab")
        tab.press("enter")
      } else {
        tab.click(role(:link, "Calendar"))
      }

      expect tab.address() == "/" and tab.texts(css("h1")) == ["Calendar"]
    }
  })
}

// The links are read from the page, so one that's added later is pressed too.
test "from every screen, each link in the header opens the screen that it names"
    with scenarios, test_tabs {
  from = each(0..10)
  play(() => {
    (_, id) = booked_for_noon()
    screens: List<Text> = [
      "/", "/changes", "/changes/new", "/changes/{id}", "/changes/{id}/edit", "/runs", "/systems",
      "/history", "/people", "/account",
    ]
    tab = manager().open_tab(screens[from])
    expect tab.count(css("a:not([href])")) == 0
    links = tab.texts(css(".shell > header nav a"))
      .map(name => (css(".shell > header nav a", text: name), name))
    expect links.size == 6
    for (link, name) in links + [("Quiet Hours", "Calendar"), ("Your account", "Your account")] {
      tab.visit(screens[from])
      tab.click(link)
      expect tab.texts(css("h1"))[0].lower_ascii().contains(name.lower_ascii())
      expect tab.texts(css(".shell > header nav [aria-current]"))
        == if name == "Your account" { [] } else { [name] }
    }
  })
}
