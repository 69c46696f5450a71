import test_tabs { css, open_tab }
import ./helpers { call_on, open_season }
import ./rules/cases { bells_given, opening }

with test_tabs

test "a locked look can be tried on, and its recipes bought one at a time" {
  tab = open_tab("/")
  expect tab.texts(css("#atelier dd")) == ["Gentry", "60%", "£4"]
  tab.click("Froth")
  tab.click("Absinthe")
  expect tab.texts(css("#atelier dd")) == ["Nobility", "50%", "£7"]
  expect tab.is_disabled("Buy the Froth recipe for £800")
  tab.click("Buy the Absinthe recipe for £300")
  expect tab.texts(css("#purse")) == ["£300"]
  expect not tab.is_visible("Buy the Absinthe recipe for £300")
}

test "choosing a look makes the chart follow it" {
  tab = open_tab("/")
  tab.click("Tulip")
  expect tab.attribute("Only Rose Tulip", "aria-pressed") == "true"
  expect tab.texts(css("#legend span"))
    == ["♥ 0 craving it", "✕ 0 off it", "✦ 0 nostalgic", "26 too grand"]
  tab.click("Every craze")
  expect tab.count(css("#legend span")) == 0
}

test "the page fits a phone, a tablet and a small laptop" {
  tab = open_season(bells_given().moves)
  tab.click("Looks")
  for width in [360, 768, 1130] {
    tab.resize(width, 800)
    expect not tab.overflows_horizontally(css("html"))
  }
}

test "every tooltip is on something that takes the keyboard's focus" {
  tab = open_season(opening().moves)
  call_on(tab, "Delphine Gossamer")
  expect tab.count(css("#card [data-tip]")) > 0
  for leaf in ["Crazes", "Looks", "Ledger", "How to play"] {
    tab.click(leaf)
    expect tab.texts(css(`[data-tip]:not(button, [tabindex="0"])`)) == []
  }
}

test "random clicks, keys and reloads break nothing" {
  set_time_limit(180s)
  tab = open_season(bells_given().moves)
  tab.run_random_steps(60)
  expect tab.count(css("#purse")) == 1
}
