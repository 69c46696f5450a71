import test_tabs { css, open_tab }

with test_tabs

test "a locked look can be tried on, and its recipes bought one at a time" {
  tab = open_tab("/")
  expect tab.texts(css("#atelier dd")) == ["Gentry", "60%", "£4"]
  tab.click("Froth")
  tab.click("Absinthe")
  expect tab.texts(css("#atelier dd")) == ["Nobility", "50%", "£7"]
  expect tab.is_disabled("Buy the Froth recipe for £800")
  tab.click("Buy the Absinthe recipe for £300")
  expect tab.texts(css("#purse")) == ["£300"]
  expect not tab.is_visible("Buy the Absinthe recipe for £300")
}
