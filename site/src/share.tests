import test_tabs { css, open_tab, wait }
import ./helpers { Player, RefusingCopier, house_number, looking_into, start_in }

test "a shared link opens the house at its start for a friend, and then follows them"
    with test_tabs {
  set_time_limit(5m)
  player = start_in(:new(:villa, 12))
  player.read(player.way_out()[0])
  player.tab.click("Share")
  expect player.tab.is_visible("Link copied.") and player.words_read().size == 1
  link = player.tab.copied() else panic("nothing was copied")
  (site, query) = link.cut('?')
  expect site.starts_with("http") and site.count("/") == 3 and query == "house=villa-12"
  friend = looking_into(open_tab("/?{query else ""}", browser: "friend"), :new(:villa, 12))
  expect friend.title() == "Villa 12" and friend.words_read().is_empty()
  friend.open(house_number(6)).reload()
  expect friend.title() == "Back Stairs" and friend.tab.address() == "/?house=6"
  player.open(house_number(6)).tab.click("Share")
  expect player.tab.copied() == "{site}?house=6"
}

test "a link that the browser won't copy is shown" with test_tabs, Copier = RefusingCopier {} {
  set_time_limit(120s)
  tab = start_in(:new(:villa, 12)).tab
  tab.click("Share")
  expect tab.value(css("dialog input")).ends_with("/?house=villa-12")
  expect tab.is_focused(css("dialog input")) and not tab.is_visible("Link copied.")
  tab.click("Close")
  expect tab.count(css("dialog")) == 0
}

const send = "Send these words"

// Presses the button, and returns the copied link from its last slash on.
fn copied_by(player: Player, button: Str) -> Text {
  player.tab.click(button)
  link = player.tab.copied() else panic("nothing was copied")
  "/{link.cut_last('/').1 else panic("it isn't a link")}"
}

test "listed words can be sent, and a friend sees the house at rest as the sender has it"
    with test_tabs {
  set_time_limit(5m)
  player = start_in(house_number(6))
  expect not player.tab.is_visible(send)
  at_start = player.shown_rows()
  player.drag((6, 4), (6, 6))
  player.drag((5, 6), (1, 6))
  link = copied_by(player, send)
  expect link == "/?house=6&words=tap-6-4-down.loops-5-6-left"
  expect player.tab.is_visible("Link copied.") and player.tab.address() == "/?house=6"
  expect copied_by(player, "Share") == "/?house=6"
  (rows, compass) = (player.shown_rows(), player.compass())
  player.tab.click("Restart")
  expect not player.tab.is_visible(send) and rows != at_start

  // The first look comes before a replayed fall could have ended.
  friend = looking_into(open_tab(link, browser: "friend"), house_number(6))
  expect friend.shown_rows() == rows and friend.compass() == compass
  wait(2s)
  expect friend.shown_rows() == rows and friend.prompt() == "These words were sent to you."
  expect copied_by(friend, send) == link and copied_by(friend, "Share") == "/?house=6"
}

test "a friend can play on, and send on during a fall" with test_tabs {
  set_time_limit(120s)
  link = "/?house=villa-12&words=moth-1-5-right.awl-7-6-right"
  friend = looking_into(open_tab(link), :new(:villa, 12))
  expect friend.compass().contains("→ Kitchen") and friend.compass().contains("→ Greenhouse")
  friend.press("h h")
  expect friend.prompt() == "Read ATE, going to the left."
  friend.hold((8, 7), (6, 7))
  friend.tab.pointer_up()
  expect copied_by(friend, send) == "{link}.ate-8-7-left" and friend.prompt() == "ATE ←"
}

test "a win can be sent, and the keys still play after the button is pressed" with test_tabs {
  set_time_limit(120s)
  player = start_in(house_number(1))
  player.drag((2, 7), (4, 7))
  expect copied_by(player, send) == "/?house=1&words=cat-2-7-right"
  player.press("z right right space right right space")
  expect player.words_read() == ["CAT →"]
}
