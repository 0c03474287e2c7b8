import test_tabs { open_tab, wait }
import ../steps { opened, reading, turn }

with test_tabs

test "a friend sees the window in a link, and keeps her own until she changes that one" {
  sender = opened()
  turn(sender, "Petals", 11)
  sender.click("Copy link")
  address = "/#{(sender.copied() else "").cut('#').1 else ""}"

  friend = open_tab("/", browser: "friend")
  turn(friend, "Petals", 5)
  friend.visit(address)
  expect reading(friend, "Petals") == "11" and friend.address() == "/"
  friend.reload()
  expect reading(friend, "Petals") == "5"

  friend.visit(address)
  turn(friend, "Width", 600)
  expect reading(friend, "Petals") == "11"
  friend.click("Undo")
  expect reading(friend, "Petals") == "5"
}

test "a damaged link is explained" {
  tab = open_tab("/#eyJmcmFt")
  wait(1s)
  expect tab.is_visible("That link is damaged, so this is your own window.")
  expect reading(tab, "Width") == "500 mm"
}
