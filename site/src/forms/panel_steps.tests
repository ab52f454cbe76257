// Steps in a panel's form, for the tests of the screens.
import test_tabs { BrowserTab, css, role }

pub fn unlist(tab: BrowserTab, name: Str) {
  index = tab.texts(css(".chip")).find("{name} ×") else panic("{name} isn't listed")
  tab.click(css(".chip:nth-of-type({index + 1}) .chip-remove"))
}

pub fn list(tab: BrowserTab, name: Str) {
  tab.type(css("#cast"), name)
  tab.click(role(:option, name))
}
