test "every look is found at its own index" {
  expect all_looks.size == look_count
  for index, look in all_looks { expect look.index() == index }
}

expect Look { shape: :froth, sheen: :gilt }.label() == "Gilt Froth"
expect Look { shape: :froth, sheen: :gilt }.finery() == 6
