import test_tabs { BrowserTab, css, open_blank_tab, open_tab, role, wait }
import ../test_helpers/forging { bad_files }
import ../test_helpers/playing { engineers_game, numbers, play_to }
import ../test_helpers/visiting {
  all_saves, choose, click_at, give_an_order, kept_game, key_of, last_download, listed, open_file,
  open_page, playing_tab, saves_of, shown_numbers, shown_spare, tab_keeping,
}
import ../world { World }

// A test with a GPU takes minutes, and so sets its own limit. test_helpers/visiting.tests says
// more.
with test_tabs

test "each railway is listed with its time, towns, grain, track and scars" {
  tab = tab_keeping([engineers_game(15), Game(), Game.on_empty_prairie()])
  tab.click("Railways")
  expect tab.texts(css(".railways .about")) == [
    "Railway 1 In play 15 min played · 7 of 10 towns · 60 loads of grain",
    "Railway 2 0 s played · 0 of 10 towns · 0 loads of grain",
    "Railway 3 0 s played · 0 of 10 towns · 0 loads of grain",
  ]

  for (row, track, scars) in [(1, 254, 75), (2, 9, 0), (3, 0, 0)] {
    paths = ["track", "scars"].map(
      kind => tab.attribute(css(".railways li:nth-child({row}) .{kind}"), "d") else panic("no path")
    )
    expect paths.map(path => path.bytes.count(it => it == 'M')) == [track, scars]
  }
}

test "a new railway on empty prairie goes above the first, which opens as it was left" {
  tab = open_tab("/")
  give_an_order(tab)
  first = kept_game(tab, "Railway 1")
  choose(tab, "New on empty prairie")
  expect shown_numbers(tab) == [300, 0, 0, 0, 0] and not tab.is_checked("Engineer")
  click_at(tab, 50, -7)
  expect shown_spare(tab) == 268

  tab.click("Railways")
  expect listed(tab) == ["Railway 2", "Railway 1"]
  tab.click("Open Railway 1")
  expect shown_spare(tab) == 225 and kept_game(tab, "Railway 1").railway == first.railway
  expect kept_game(tab, "Railway 2").railway.spare_rails() == 268

  tab.reload()
  choose(tab, "New from the opening")
  expect shown_numbers(tab) == numbers(Game()) and tab.is_checked("Engineer")
  tab.click("Railways")
  expect listed(tab) == ["Railway 3", "Railway 1", "Railway 2"]
}

test "play stands still while the list is open, and a copy goes its own way" {
  set_time_limit(40m)
  original = engineers_game(10)
  tab = playing_tab([original])
  tab.click("Railways")
  tab.press("3")
  wait(10s)
  expect shown_numbers(tab) == [21, 0, 279, 6, 24] and kept_game(tab, "Railway 1").seconds == 600

  tab.click("Copy Railway 1")
  expect kept_game(tab, "Railway 2").railway == original.railway
  tab.click("Lift track")
  tab.point_at(css("canvas"), 800, 288)
  tab.pointer_down()
  tab.pointer_up()
  tab.click("Eight times as fast")
  wait(37500ms)
  expect shown_numbers(tab)[0] > 100

  choose(tab, "Open Railway 1")
  tab.click("Eight times as fast")
  wait(37500ms)
  expect shown_numbers(tab) == [19, 27, 254, 7, 60]
}

test "with eight kept, another is refused and all eight are as they were" {
  tab = open_tab("/")
  for _ in 0..7 { choose(tab, "New on empty prairie") }
  before = all_saves(tab)
  tab.click("Railways")
  button = each("New from the opening", "New on empty prairie", "Copy Railway 1", "Open a file")
  if button == "Open a file" { open_file(tab, before[0]) } else { tab.click(button) }
  expect tab.has_text(css(".toasts"), no_room)
  expect all_saves(tab) == before and before.size == 8 and listed(tab).size == 8
  expect listed(tab)[0] == "Railway 8"
}

test "the player is asked before leaving a railway that couldn't be saved" {
  tab = tab_keeping([Game(), engineers_game(1)])
  tab.set_storage_full(true)
  give_an_order(tab)
  button = each("Open Railway 2", "Copy Railway 2")
  choose(tab, button)
  tab.click("Cancel")
  expect shown_spare(tab) == 225 and listed(tab) == ["Railway 1", "Railway 2"]

  tab.click(button)
  tab.click("Leave it")
  expect shown_numbers(tab) == numbers(engineers_game(1))
  expect kept_game(tab, "Railway 1").railway == Game().railway
}

test "opening the railway that's in play loses nothing, though it couldn't be saved" {
  tab = open_tab("/")
  tab.set_storage_full(true)
  give_an_order(tab)
  choose(tab, "Open Railway 1")
  expect shown_spare(tab) == 225 and tab.count(css("dialog")) == 0
}

test "tabs with different railways don't disturb each other" {
  first = open_tab("/")
  second = open_tab("/")
  first.click("Choose a railway")
  first.click("New on empty prairie")
  give_an_order(second)
  wait(10s)
  expect first.count(css("dialog")) == 0 and second.count(css("dialog")) == 0
  expect kept_game(first, "Railway 1").railway.spare_rails() == 225
  expect kept_game(first, "Railway 2").railway.spare_rails() == 300
}

fn rename_to(tab: BrowserTab, name: Str, new_name: Str) {
  tab.click("Rename {name}")
  tab.type("Name", new_name)
  tab.press("enter")
}

test "a railway is renamed for good, and its number is then free" {
  tab = tab_keeping([Game(), Game(), Game()])
  tab.click("Railways")
  rename_to(tab, "Railway 1", "é".repeat(30))
  rename_to(tab, "Railway 3", "<b>Spur</b>")
  expect listed(tab) == ["é".repeat(30), "Railway 2", "<b>Spur</b>"]
  tab.reload()
  choose(tab, "Copy <b>Spur</b>")
  tab.click("Railways")
  expect listed(tab) == ["Railway 1", "é".repeat(30), "Railway 2", "<b>Spur</b>"]
}

test "a name that's blank or too long is refused" {
  tab = open_tab("/")
  tab.click("Railways")
  rename_to(tab, "Railway 1", each("", "   ", "a".repeat(31)))
  expect tab.is_visible("A name needs 1 to 30 characters, not all blank.")
  tab.press("escape")
  expect listed(tab) == ["Railway 1"]
}

test "a railway keeps its name if the browser won't store the new one" {
  tab = open_tab("/")
  tab.set_storage_full(true)
  tab.click("Railways")
  rename_to(tab, "Railway 1", "The prairie line")
  expect tab.has_text(css(".toasts"), "The new name couldn't be stored.")
  expect listed(tab) == ["Railway 1"]
}

test "any railway but the one in play is deleted, once that's confirmed" {
  tab = tab_keeping([Game(), Game(), Game()])
  choose(tab, "Delete Railway 2")
  tab.click("Cancel")
  expect all_saves(tab).size == 3 and not tab.is_visible("Delete Railway 1")
  tab.click("Delete Railway 2")
  tab.click("Delete")
  expect listed(tab) == ["Railway 1", "Railway 3"] and all_saves(tab).size == 2
}

test "another tab may rename the railway in play, and if it deletes it, it stays deleted" {
  first = open_tab("/")
  second = open_tab("/")
  choose(second, "New on empty prairie")
  first.click("Take it back")
  second.click("Railways")
  rename_to(second, "Railway 1", "Theirs")
  give_an_order(first)
  expect kept_game(first, "Theirs").railway.spare_rails() == 225

  second.click("Delete Theirs")
  second.click("Delete")
  expect first.is_visible("This railway has been deleted, so play has stopped.")
  expect not first.is_visible("Take it back")
  wait(10s)
  first.close()
  expect all_saves(second).size == 1 and listed(second) == ["Railway 2"]
}

test "with eight damaged railways, the page plays one that it keeps as soon as there's room" {
  tab = open_page(kept: List<Text>.filled_by(8, at => "[{at + 1}"))
  give_an_order(tab)
  expect tab.has_text(role(:alert), "there's no room") and all_saves(tab).size == 8

  tab.click("Railways")
  expect listed(tab) == List.filled(8, "Unnamed railway")
  tab.click(css(".railways li:last-child button", text: "Delete"))
  tab.click(css(".confirm button", text: "Delete"))
  expect kept_game(tab, "Railway 1").railway.spare_rails() == 225 and listed(tab).size == 8
  expect not tab.has_text(css("body"), "there's no room")
}

test "the list is worked by keyboard alone" {
  tab = tab_keeping([Game(), engineers_game(1)])
  tab.press_in("Railways", "enter")
  while not tab.is_focused("Rename Railway 2") { tab.press("tab") }
  for key in ["enter", "end", "b", "enter"] { tab.press(key) }
  expect tab.is_focused("Rename Railway 2b")
  for key in ["shift+tab", "shift+tab", "enter"] { tab.press(key) }
  expect shown_numbers(tab) == numbers(engineers_game(1)) and tab.is_focused("Railways")
}

test "a download opens under its own name in a browser that has never seen it, and plays on" {
  home = tab_keeping([Game(), engineers_game(15)])
  home.click("Railways")
  rename_to(home, "Railway 2", "Prairie line")
  home.click("Download Prairie line")
  file = home.downloads()[0]
  expect file.name == "Prairie line.json"

  away = open_tab("/", browser: "another")
  away.click("Railways")
  open_file(away, file.body)
  expect shown_numbers(away) == [19, 27, 254, 7, 60]
  away.click("Railways")
  expect listed(away) == ["Prairie line", "Railway 1"]

  var world = World(kept_game(away, "Prairie line"))
  play_to(edit world, 27 * 60)
  expect numbers(world.game) == [41, 29, 230, 9, 96] and world.game.railway.works.scars.size == 229
}

test "a bad file is refused, and changes neither the list nor the railway in play" {
  tab = open_tab("/")
  tab.click("Railways")
  before = all_saves(tab)
  files = bad_files(engineers_game(15))
  open_file(tab, files[each(0..files.size)])
  expect tab.has_text(css(".toasts"), bad_file)
  expect all_saves(tab) == before and listed(tab) == ["Railway 1"]
  expect shown_numbers(tab) == numbers(Game())
}

test "a file of ten million bytes opens, and one of a byte more is refused" {
  set_time_limit(5m)
  tab = open_tab("/")
  choose(tab, "Download Railway 1")
  (text, before) = (tab.downloads()[0].text(), all_saves(tab))
  open_file(tab, text + " ".repeat(10_000_001 - text.size))
  expect tab.has_text(css(".toasts"), bad_file)
  expect all_saves(tab) == before and listed(tab) == ["Railway 1"]

  open_file(tab, text + " ".repeat(10_000_000 - text.size))
  tab.click("Railways")
  expect listed(tab) == ["Railway 1", "Railway 1"]
}

test "a damaged railway keeps its name, is marked, and can only be downloaded or deleted" {
  tab = tab_keeping([Game(), Game()])
  cut = all_saves(tab)[0][..500]
  tab.store(:local, key_of("1"), cut)
  expect tab.is_visible("This railway's save has been damaged, so play has stopped.")
  tab.reload()
  tab.click("Railways")
  expect listed(tab) == ["Railway 2", "Railway 1"]
  expect tab.texts(css(".railways .badge")) == ["In play", "Damaged"]
  expect tab.texts(css(".railways li:last-child button")) == ["Download", "Delete"]

  tab.click("Download Railway 1")
  expect tab.downloads()[0].text() == cut and tab.stored(:local, key_of("1")) == cut
}

test "where the browser stores nothing at all, the railway in play can be renamed and downloaded" {
  tab = open_blank_tab()
  tab.set_storage_full(true)
  tab.visit("/")
  give_an_order(tab)
  tab.click("Railways")
  rename_to(tab, "Railway 1", "Unkept")
  tab.click("Download Unkept")
  expect last_download(tab).name == "Unkept"
    and last_download(tab).game.railway.spare_rails() == 225

  tab.set_storage_full(false)
  wait(5s)
  expect kept_game(tab, "Unkept").railway.spare_rails() == 225
}

test "on a phone held either way, the list fits across, and a finger can reach its last row" {
  (width, height) = each((360, 640), (844, 390))
  games = List.filled(7, Game()) + [engineers_game(1)]
  tab = open_page(kept: saves_of(games), window: (width, height), has_touch: true)
  tab.tap("Railways")
  rename_to(tab, "Railway 1", "W".repeat(30))
  box = tab.bounding_box(css("dialog"))
  expect 0 <= box.x and box.x + box.width <= F64(width)
  expect 0 <= box.y and box.y + box.height <= F64(height)
  expect not tab.overflows_horizontally(css("dialog"))

  tab.tap("Open Railway 8")
  expect shown_numbers(tab) == numbers(engineers_game(1))
}
