// What the page tests share to play the part of a phone.
import test_tabs { BrowserTab, open_blank_tab }

pub fn open_phone() -> BrowserTab {
  tab = open_blank_tab()
  tab.add_touch_screen()
  tab.resize(390, 844)
  tab.visit("/")
  tab
}
