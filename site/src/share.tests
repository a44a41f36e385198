import test_tabs { css, open_tab, wait }
import ./helpers { looking_into, start_in }

test "a shared link opens the house at its start for a friend, and then follows them"
    with test_tabs {
  set_time_limit(5m)
  player = start_in(:new(:villa, 12))
  player.read(player.way_out()[0])
  player.tab.click("Share")
  expect player.tab.is_visible("Link copied.") and player.words_read().size == 1
  link = player.tab.copied() else panic("nothing was copied")
  (site, query) = link.cut('?')
  expect site.starts_with("http") and site.count("/") == 3 and query == "house=villa-12"
  friend = looking_into(open_tab("/?{query else ""}", browser: "friend"), :new(:villa, 12))
  expect friend.title() == "Villa 12" and friend.words_read().is_empty()
  friend.open_house(5).reload()
  expect friend.title() == "Back Stairs" and friend.tab.address() == "/?house=6"
  player.open_house(5).tab.click("Share")
  expect player.tab.copied() == "{site}?house=6"
}

type RefusingCopier {}

RefusingCopier is Copier {
  fn copy_text(self, _text: Str) -> Copier.copy_text { :refused }
}

test "a link that the browser won't copy is shown" with test_tabs, Copier = RefusingCopier {} {
  set_time_limit(120s)
  tab = start_in(:new(:villa, 12)).tab
  tab.click("Share")
  expect tab.value(css("dialog input")).ends_with("/?house=villa-12")
  expect tab.is_focused(css("dialog input")) and not tab.is_visible("Link copied.")
  tab.click("Close")
  expect tab.count(css("dialog")) == 0
}

test "all seven buttons fit in a small window" with test_tabs {
  set_time_limit(120s)
  tab = start_in(:new(:mansion, 1)).tab
  for (width, height) in [(320, 568), (568, 320), (700, 600), (1280, 800)] {
    tab.resize(width, height)
    wait(400ms)
    expect not tab.overflows_horizontally(css(".controls"))
    for place in 1..=7 {
      expect not tab.overflows_horizontally(css(".controls button:nth-child({place})"))
    }
  }
}
