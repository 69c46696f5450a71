pub fn money(pounds: Int) -> Text {
  if pounds < 0 { "−£{(-pounds).with_commas()}" } else { "£{pounds.with_commas()}" }
}

expect money(1250) == "£1,250"
expect money(-60) == "−£60"
