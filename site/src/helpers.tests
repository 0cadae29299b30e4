import test_tabs { BrowserTab, css, open_tab, role, wait }

pub fn open_motel(name: Str) -> BrowserTab {
  tab = open_tab("/")
  tab.type("Motel name", name)
  wait(1s)
  tab
}

// Reads the sign's tubes that match a selector, such as ".lit", from left to right.
pub fn tubes(tab: BrowserTab, selector: Str) -> Text {
  var text = ""
  for place in 0..tab.count(css(".letter")) {
    tube = css("#letter-{place}{selector}")
    if tab.count(tube) == 1 { text.add(tab.attribute(tube, "data-letter") else "?") }
  }

  text
}

pub fn status(tab: BrowserTab) -> Text { tab.texts(css(".panel [role=status]")).join(" ") }
