import json
import test_tabs { BrowserTab, css, open_blank_tab, open_tab, wait }
import ../design/design { Design }
import ../design/frame { Frame, Width }
import ../design/link
import ../design/motif { Motif }
import ../fixtures/steps { motif_names, opened, reading, turn }

with test_tabs

test "a friend sees the window in a link, and keeps her own until she changes that one" {
  sender = opened()
  turn(sender, "Petals", 11)
  sender.click("Copy link")
  address = "/#{(sender.copied() else "").cut('#').1 else ""}"

  friend = open_tab("/", browser: "friend")
  turn(friend, "Petals", 5)
  friend.visit(address)
  expect reading(friend, "Petals") == "11" and friend.address() == "/"
  friend.reload()
  expect reading(friend, "Petals") == "5"

  friend.visit(address)
  turn(friend, "Width", 600)
  expect reading(friend, "Petals") == "11"
  friend.click("Undo")
  expect reading(friend, "Petals") == "5"
}

test "a damaged link is explained" {
  tab = open_tab("/#eyJmcmFt")
  wait(1s)
  expect tab.is_visible("That link is damaged, so this is your own window.")
  expect reading(tab, "Width") == "500 mm"
}

fn open_link_to(tab: BrowserTab, width: Width) {
  sun = Motif { kind: :sunburst, size: 10 }
  tab.visit("/#{link.encode(Design { frame: Frame { width }, motifs: [sun] })}")
  wait(1s)
}

test "she can try a friend's window at her own skill, and still have her own" {
  tab = opened()
  turn(tab, "Width", 770)
  open_link_to(tab, 300)
  tab.click("Expert")
  expect reading(tab, "Width") == "300 mm"
  tab.reload()
  expect reading(tab, "Width") == "770 mm" and tab.attribute("Expert", "aria-pressed") == "true"
}

test "Undo goes back to her own window from a second link too" {
  tab = opened()
  turn(tab, "Width", 770)
  open_link_to(tab, 300)
  open_link_to(tab, 400)
  tab.click("Undo")
  expect reading(tab, "Width") == "770 mm"
  tab.click("Redo")
  expect reading(tab, "Width") == "400 mm"
}

test "a damaged link shows her own window, even after a good one" {
  tab = opened()
  open_link_to(tab, 300)
  tab.click("Expert")
  tab.visit("/#eyJmcmFt")
  wait(1s)
  expect tab.is_visible("That link is damaged, so this is your own window.")
  expect reading(tab, "Width") == "500 mm" and tab.attribute("Expert", "aria-pressed") == "true"
}

test "Undo leaves a friend's window for her own, as another tab has since changed it" {
  (own, visiting) = (opened(), opened())
  open_link_to(visiting, 300)
  turn(own, "Width", 770)
  expect reading(visiting, "Width") == "300 mm"
  visiting.click("Undo")
  wait(1s)
  expect reading(visiting, "Width") == "770 mm" and visiting.is_disabled("Undo")
  expect reading(own, "Width") == "770 mm" and not own.is_disabled("Undo")
}

test "a friend's window leaves a step behind after a reload, but only if she edited it" {
  tab = opened()
  for width in [760, 770] { turn(tab, "Width", width) }
  open_link_to(tab, 300)
  turn(tab, "Rays", 9)
  tab.reload()
  expect reading(tab, "Width") == "300 mm"
  tab.click("Undo")
  expect reading(tab, "Width") == "770 mm"

  open_link_to(tab, 300)
  tab.reload()
  expect reading(tab, "Width") == "770 mm"
  tab.click("Undo")
  expect reading(tab, "Width") == "760 mm"
}

// What she can do on the page without editing the window that's showing.
type Look =
  | skill
  | lead
  | allowance
  | crosscuts
  | same_outline
  | touch_dial
  | touch_stud
  | undo
  | redo
  | good_link
  | damaged_link

fn Look.take_in(self, tab: BrowserTab) {
  match self {
    :skill => tab.click("Expert")
    :lead => tab.type("Lead", "Wide came, with a gap of 2 mm")
    :allowance => tab.type("Edge allowance", "4 mm")
    :crosscuts => tab.click("Crosscut if no line can be carried on")
    :same_outline => tab.click(css(`.outlines [aria-pressed="true"]`))
    :touch_dial => tab.click(css(`.knob:has([aria-label="Width"]) svg`))
    :touch_stud => tab.click(css(".stud:last-child"))
    :undo => tab.press("ctrl+z")
    :redo => tab.press("ctrl+y")
    :good_link => open_link_to(tab, 400)
    :damaged_link => tab.visit("/#eyJmcmFt")
  }

  wait(1s)
}

test "however she looks at a friend's window, hers stays saved" (looks: [Look; 4]) {
  set_time_limit(300s)
  tab = open_blank_tab()
  own = Design { frame: Frame { width: 770 }, motifs: [Motif { kind: :sunburst, glass: :teal }] }
  tab.store(:local, "design", json.encode(own))
  open_link_to(tab, 300)
  for look in looks { look.take_in(tab) }
  tab.reload()
  expect reading(tab, "Width") == "770 mm" and motif_names(tab) == ["Teal sunburst"]
}
