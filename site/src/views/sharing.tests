import test_tabs { BrowserTab, open_tab, wait }
import ../design/design { Design }
import ../design/frame { Frame, Width }
import ../design/link
import ../steps { opened, reading, turn }

with test_tabs

test "a friend sees the window in a link, and keeps her own until she changes that one" {
  sender = opened()
  turn(sender, "Petals", 11)
  sender.click("Copy link")
  address = "/#{(sender.copied() else "").cut('#').1 else ""}"

  friend = open_tab("/", browser: "friend")
  turn(friend, "Petals", 5)
  friend.visit(address)
  expect reading(friend, "Petals") == "11" and friend.address() == "/"
  friend.reload()
  expect reading(friend, "Petals") == "5"

  friend.visit(address)
  turn(friend, "Width", 600)
  expect reading(friend, "Petals") == "11"
  friend.click("Undo")
  expect reading(friend, "Petals") == "5"
}

test "a damaged link is explained" {
  tab = open_tab("/#eyJmcmFt")
  wait(1s)
  expect tab.is_visible("That link is damaged, so this is your own window.")
  expect reading(tab, "Width") == "500 mm"
}

fn open_link_to(tab: BrowserTab, width: Width) {
  tab.visit("/#{link.encode(Design { frame: Frame { width } })}")
  wait(1s)
}

test "she can try a friend's window at her own skill, and still have her own" {
  tab = opened()
  turn(tab, "Width", 770)
  open_link_to(tab, 300)
  tab.click("Expert")
  expect reading(tab, "Width") == "300 mm"
  tab.reload()
  expect reading(tab, "Width") == "770 mm" and tab.attribute("Expert", "aria-pressed") == "true"
}

test "Undo goes back to her own window from a second link too" {
  tab = opened()
  turn(tab, "Width", 770)
  open_link_to(tab, 300)
  open_link_to(tab, 400)
  tab.click("Undo")
  expect reading(tab, "Width") == "770 mm"
  tab.click("Redo")
  expect reading(tab, "Width") == "400 mm"
}

test "a damaged link shows her own window, even after a good one" {
  tab = opened()
  open_link_to(tab, 300)
  tab.visit("/#eyJmcmFt")
  wait(1s)
  expect tab.is_visible("That link is damaged, so this is your own window.")
  expect reading(tab, "Width") == "500 mm"
}
