// Play that couldn't be saved isn't given up without a question.
import test_tabs { BrowserTab, css, open_blank_tab, open_tab, wait }
import ./saves
import ./test_helpers/visiting {
  choose, click_at, kept_game, key_of, last_download, refused, shown_spare,
}

with test_tabs

const question = "Leave “Railway 2” unsaved?"
const has_unsaved_play = "This tab has play that isn't saved."

// Railway 2 is started on empty prairie, and a line is sketched on it.
fn tab_with_a_line(is_full: Bool) -> BrowserTab {
  tab = open_tab("/")
  choose(tab, "New on empty prairie")
  tab.click("Pause")
  wait(1s)
  tab.set_storage_full(is_full)
  click_at(tab, 50, -7)
  expect shown_spare(tab) == 268 and tab.is_visible(refused) == is_full
  tab
}

// A browser that's full still lets a second tab sign the label, which keeps its length. A test's
// refuses that too, so it gets room just before, and the first tab has no time to use it.
fn open_second_tab(first: BrowserTab) {
  first.set_storage_full(false)
  _ = open_tab("/")
  expect first.is_visible("Take it back")
}

fn cancel_question(tab: BrowserTab) {
  expect tab.is_visible(question)
  tab.click("Cancel")
  wait(1s)
}

test "a tab that stops with unsaved play says so, and asks before it gives that up" {
  tab = tab_with_a_line(true)
  open_second_tab(tab)
  expect tab.is_visible(has_unsaved_play)
  tab.click("Take it back")
  cancel_question(tab)

  tab.click("Choose a railway")
  expect tab.has_text(css(".railways"), has_unsaved_play)
  wait(1s)
  for button in ["Open Railway 1", "Open Railway 2", "Copy Railway 1", "New from the opening"] {
    tab.click(button)
    cancel_question(tab)
  }

  tab.click("Close")
  wait(1s)
  tab.click("Download it as it was here")
  expect last_download(tab).game.railway.spare_rails() == 268
  tab.click("Take it back")
  tab.click("Leave it")
  expect shown_spare(tab) == 300 and tab.count(css("dialog")) == 0
}

test "a tab that stops with all of its play saved asks nothing" {
  tab = tab_with_a_line(false)
  open_second_tab(tab)
  expect not tab.is_visible(has_unsaved_play)
  (way, spare) = each(("Take it back", 268), ("Open Railway 1", 234), ("reload", 268))
  if way == "Open Railway 1" { tab.click("Choose a railway") }
  wait(1s)
  if way == "reload" { tab.reload() } else { tab.click(way) }
  expect shown_spare(tab) == spare and tab.count(css("dialog")) == 0
  expect tab.browser_messages() == []
}

test "the browser asks before unsaved play is reloaded or closed, even once the tab has stopped" {
  tab = tab_with_a_line(true)
  if each(true, false) { open_second_tab(tab) }
  if each(true, false) { tab.reload() } else { tab.close() }
  expect open_blank_tab().browser_messages() == ["Leave site?"]
}

test "a reload asks nothing once there's room again" {
  tab = tab_with_a_line(true)
  tab.set_storage_full(false)
  if each(true, false) {
    wait(5s)
    expect not tab.is_visible(refused)
  }

  tab.reload()
  expect tab.browser_messages() == [] and shown_spare(tab) == 268
}

test "play is saved as it's left, if the browser has found room while the question was up" {
  tab = tab_with_a_line(true)
  choose(tab, each("Open Railway 1", "New from the opening"))
  expect tab.is_visible(question)
  tab.set_storage_full(false)
  tab.click("Leave it")
  expect shown_spare(tab) == 234 and kept_game(tab, "Railway 2").railway.spare_rails() == 268
}

test "nothing asks about the unsaved play of a railway that's been deleted" {
  tab = tab_with_a_line(true)
  open_second_tab(tab)
  tab.click("Choose a railway")
  wait(1s)
  tab.click("Delete Railway 2")
  tab.click("Delete")
  wait(1s)
  if each(true, false) { tab.reload() } else { tab.click("Open Railway 1") }
  expect shown_spare(tab) == 234 and tab.browser_messages() == []
}

test "a tab whose save is damaged has unsaved play, though its last save worked" {
  tab = open_tab("/")
  for key in tab.stored_keys(:local) {
    if key.starts_with(key_of("")) { tab.store(:local, key, "[") }
  }

  expect tab.is_visible("This railway's save has been damaged, so play has stopped.")
  expect tab.is_visible(has_unsaved_play)
  tab.click("Choose a railway")
  tab.click("New on empty prairie")
  expect tab.is_visible("Leave “Railway 1” unsaved?")
}

// Another tab saves Railway 2, and this one doesn't hear of it.
fn save_unheard(tab: BrowserTab) {
  for key in tab.stored_keys(:local) {
    if tab.stored(:local, key) is some(text) and saves.read(text)?.name == "Railway 2" {
      tab.store(:local, key, "{text} ", is_heard: false)
    }
  }
}

test "an order that's given before a tab finds out that it has lost its railway is unsaved play" {
  tab = tab_with_a_line(false)
  save_unheard(tab)
  has_order = each(true, false)
  if has_order {
    // The pointer is still at the end of the line.
    tab.press("l")
    tab.pointer_down()
    tab.pointer_up()
  }

  wait(5s)
  expect (shown_spare(tab) != 268) == has_order
  expect tab.is_visible(has_unsaved_play) == has_order
  tab.click("Take it back")
  expect tab.is_visible(question) == has_order
}

test "Open on the railway in play asks, if that's when the tab finds out that it has lost it" {
  tab = tab_with_a_line(true)
  tab.click("Railways")
  save_unheard(tab)
  tab.click("Open Railway 2")
  cancel_question(tab)
  expect shown_spare(tab) == 268
}
