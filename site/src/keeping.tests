import random
import test_tabs { css, open_blank_tab, open_tab }
import ./driving { share }
import ./reading { Listener }
import ./samples { friends_link }
import ./speaker { Speaker }

with test_tabs, Speaker = Listener {}

// A link to each design that a player can get back tomorrow, in the order that Undo finds them.
fn recoverable() -> List<Text> {
  tab = open_tab("/")
  var found: List<Text> = [share(tab)]
  while tab.is_enabled("Undo") {
    tab.click("Undo")
    found.push(share(tab))
  }

  found
}

test "changing the touch of a friend's design doesn't lose one's own" {
  tab = open_tab("/")
  tab.click(css("#threading-0-0"))
  own = share(tab)
  tab.close()
  open_tab(friends_link).click("Harp")
  expect recoverable().has(own)
}

test "a change in a tab that was left open doesn't lose another tab's work" {
  (stale, busy) = (open_tab("/"), open_tab("/"))
  busy.click(css("#threading-0-0"))
  work = share(busy)
  busy.close()
  stale.click("Harp")
  expect recoverable().has(work)
}

test "listening to a surprise doesn't lose one's own design" {
  tab = open_tab("/")
  tab.click(css("#threading-0-0"))
  own = share(tab)
  tab.click("Surprise me")
  expect recoverable().has(own)
}

type Act = turn | narrow | surprise | open_link | undo | redo | reload

test "whatever is done in two tabs, each design that was made can be got back" {
  set_time_limit(240s)
  tabs = [open_tab(friends_link), open_tab("/#d3e4g4a4z2-a3a3a3a3s1-c3c3c3c3s1.f-r-r-r.2.80.roll")]
  var rng = random.new(each(0..6)), made = List<Text>()
  for _ in 0..20 {
    (tab, act) = (tabs[rng.below(2)], Act.all[rng.below(Act.all.size)])
    match act {
      :turn => tab.click(css("#plan-0-0"))
      :narrow => if tab.is_enabled("Fewer cards") { tab.click("Fewer cards") }
      :surprise => tab.click("Surprise me")
      :open_link => tab.visit(friends_link)
      :undo => tab.press("ctrl+z")
      :redo => tab.press("ctrl+shift+z")
      :reload => tab.reload()
    }

    if act is :turn | :surprise { made.push(share(tab)) }
  }

  found = recoverable()
  expect made.filter(design => not found.has(design)) == []
}

test "a design from before there was a list is kept, whether or not there's room for the next" {
  is_full = each(false, true)
  own: Text = "d3d3d3d3s1.fb-ff-rr-rr.16.80.roll"
  tab = open_blank_tab()
  tab.store(:local, "card-woven-chords.design", "\"{own}\"")
  tab.visit(friends_link)
  tab.set_storage_full(is_full)
  tab.click("Harp")
  expect tab.is_visible("Your changes couldn't be saved on this device.") == is_full
  expect tab.address() == if is_full { friends_link } else { "/" }
  expect recoverable() == if is_full { ["/#{own}"].list() } else { [share(tab), "/#{own}"].list() }
}

test "a thousand different designs are kept, and the one that's dropped was saved longest ago" {
  var texts = List.filled_by(999, number => "{number}")
  for text in ["999", "0"] { remember(edit texts, text) }
  expect texts == List.filled_by(999, number => "{number + 1}") + ["0"]
  remember(edit texts, "new")
  expect texts == List.filled_by(998, number => "{number + 2}") + ["0", "new"]
}
