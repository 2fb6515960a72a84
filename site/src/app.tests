import shading { vec2 }
import test_tabs { css, open_tab, wait }
import ./game { Game }
import ./picture/machines
import ./picture/port
import ./rules/dispatcher { Spot }
import ./rules/plan { main_line }
import ./rules/pose { Span, spans }
import ./rules/stock { every_train, train_count }
import ./test_helpers/looking {
  Viewer, difference, is_grass, is_ochre, is_red, is_dark_brown, is_water, is_white, nearest_livery,
}
import ./test_helpers/playing { heap_and_plan }
import ./test_helpers/visiting { choose, open_page, playing_tab, shown_numbers, shown_spare }
import ./world { World }

// A test with a GPU takes minutes, and so sets its own limit. test_helpers/visiting.tests says
// more.
with test_tabs

test "a browser with no GPU is told so" {
  expect open_tab("/").is_visible("This page needs WebGPU.")
}

test "README.md's first line is built as it says" {
  set_time_limit(40m)
  tab = open_page(window: (1280, 800), has_gpu: true)
  expect shown_spare(tab) == 234
  choose(tab, "New on empty prairie")
  wait(5s)
  expect shown_numbers(tab) == [300, 0, 0, 0, 0]

  // This is the middle of Larkspur.
  tab.point_at(css("canvas"), 1045, 256)
  tab.pointer_down()
  tab.pointer_up()
  expect tab.is_visible("267 to spare once the plan is built")
  wait(20s)
  expect shown_numbers(tab) == [267, 22, 11, 0, 0]
  wait(25s)
  expect tab.is_visible("The railway has reached Larkspur.")
  wait(15s)
  expect shown_numbers(tab) == [267, 0, 33, 1, 0]
  wait(25s)
  expect tab.is_visible("1 of 10 towns reached · 3 loads of grain")
}

test "the land is drawn where the survey takes it to be" {
  set_time_limit(40m)
  var viewer = Viewer()
  viewer.look_at(vec2(30, 5), 10)
  viewer.draw()
  expect is_water(viewer.color_at(vec2(-8, 18))) and is_water(viewer.color_at(vec2(66.5, 0)))
  expect is_grass(viewer.color_at(vec2(30, -12)))
  expect is_red(viewer.color_at(vec2(39, 18)))
}

test "track has ties and two rails as far as it's laid, and is dashed beyond that" {
  set_time_limit(40m)
  var viewer = Viewer()
  end = viewer.twin.game.railway.stock.laid(main_line)
  free_spot = Spot { line: main_line, index: end - 4 }
  expect not viewer.twin.game.railway.dispatcher.is_held(free_spot)
  laid = viewer.twin.game.railway.plan.pose_on(free_spot, 0.375)
  planned = viewer.twin.game.railway.plan.pose_on(Spot { line: main_line, index: end + 6 }, 0.5)
  viewer.look_at(laid.at, 90)
  viewer.draw()
  expect is_dark_brown(viewer.color_at(laid.at)) and is_grass(viewer.color_at(laid.offset(0, 0.8)))
  expect is_white(viewer.color_at(laid.offset(0, 0.18)))
    and is_white(viewer.color_at(laid.offset(0, -0.18)))

  viewer.look_at(planned.at, 90)
  viewer.draw()
  expect is_white(viewer.color_at(planned.at)) and is_grass(viewer.color_at(planned.offset(0.5, 0)))
}

test "each train is drawn in its own color, where the dispatcher has it" {
  set_time_limit(40m)
  var viewer = Viewer()
  viewer.look_at(vec2(28, 0), 21)
  for _ in 0..2 {
    viewer.draw()
    for id in 0..train_count {
      cab = viewer.twin.game.railway.pose_along(id, 0.94)
      expect nearest_livery(viewer.color_at(cab.at)) == id
    }

    viewer.wait(4)
  }
}

test "the machine creeps along just ahead of the end of track" {
  set_time_limit(40m)
  var viewer = Viewer(), laid_before = 0
  viewer.look_at(vec2(56, -6), 40)
  for _ in 0..2 {
    viewer.draw()
    railway = copy viewer.twin.game.railway
    end = Spot { line: main_line, index: railway.stock.laid(main_line) }
    machine = railway.plan.pose_on(end, F32(railway.works.machine(main_line).progress) / 1000)
    expect is_ochre(viewer.color_at(machine.offset(2.35, 0.33)))
    expect end.index > laid_before
    laid_before = end.index
    viewer.wait(4)
  }
}

test "the heap and the wagons show the rails that they have" {
  set_time_limit(40m)
  var viewer = Viewer()
  viewer.look_at(vec2(12, -3.5), 40)
  viewer.draw()
  railway = viewer.twin.game.railway
  stacks = railway.stock.heap.ceil_div(5)
  expect viewer.sees_rails_at(port.stack_pose(0))
    and viewer.sees_rails_at(port.stack_pose(stacks - 1))
  expect not viewer.sees_rails_at(port.stack_pose(stacks))

  in_yard = every_train().filter(id => railway.pose_along(id, 0).at.x == 5)
  loaded = in_yard.filter(id => viewer.sees_rails_at(railway.pose_along(id, 2.5)))
  expect 0 < loaded.size < in_yard.size
  expect loaded == in_yard.filter(id => railway.stock.loads[id] > 0)
}

test "a branch is sketched, built and lifted, and leaves a pale scar" {
  set_time_limit(40m)
  var viewer = Viewer()
  viewer.look_at(vec2(30, -3), 40)
  viewer.point_at(vec2(24, 0))
  viewer.press()
  viewer.point_at(vec2(34, -7))
  viewer.draw()
  some(:build(draft)) = viewer.twin.proposal() else panic("nothing's proposed")
  middle = draft.poses[6].toward(draft.poses[7], 0.375).at
  expect is_white(viewer.color_at(middle))
  expect viewer.tab.is_visible("This takes 13 rails, which leaves 221 to spare.")

  viewer.release()
  viewer.choose(:fastest)
  expect not viewer.tab.is_checked("Engineer")
  viewer.wait_until(game => game.railway.works.machine(main_line + 2).idle_ticks >= 200)
  viewer.draw()
  expect is_dark_brown(viewer.color_at(middle))

  viewer.choose(:lift)
  viewer.point_at(draft.poses[5].at)
  viewer.draw()
  expect is_red(viewer.color_at(middle)) and viewer.tab.is_visible("This frees 13 rails.")

  viewer.click(draft.poses[5].at)
  viewer.wait_until(game => not game.railway.plan.lines.has(main_line + 2))
  viewer.draw()
  (scar, beside) = (viewer.color_at(middle), viewer.color_at(middle - vec2(1, 1)))
  expect is_grass(beside) and scar.b > beside.b + 40 and scar.r > beside.r
}

test "the panels say where the rails are, and what each train is doing" {
  tab = open_tab("/")
  expect tab.texts(css(".counts li")) == ["268 in the heap", "23 on wagons", "9 in the ground"]
  expect tab.is_visible("300 rails") and tab.is_visible("234 to spare once the plan is built")
  expect tab.texts(css(".board span")) == [
    "In the yard", "Out with 12 rails", "Loading rails", "In the yard", "In the yard",
    "In the yard",
  ]
}

test "a click on a train's name follows it" {
  set_time_limit(40m)
  var viewer = Viewer()
  expect viewer.tab.texts(css(".board .waiting")) == ["Waiting 8 s", "Waiting 16 s", "Waiting 2 s"]
  viewer.tab.click(css(".board button", showing: "Goldfinch"))
  viewer.twin.focus = :train(2)
  viewer.wait(4)
  viewer.draw()
  expect viewer.twin.camera.scale > 35
  expect nearest_livery(viewer.color_at(viewer.twin.game.railway.pose_along(2, 0.94).at)) == 2

  tally = viewer.twin.game.railway.stock.tally()
  expect viewer.tab.texts(css(".counts b"))
    == ["{tally.in_heap}", "{tally.on_wagons}", "{tally.in_ground}"]
}

test "a key picks a tool, and the help opens and closes" {
  tab = open_tab("/")
  tab.press("s")
  expect tab.attribute("Add a siding", "aria-pressed") == "true"
  expect tab.is_visible("Click a line to add a siding, where trains can pass.")
  tab.click("Help")
  expect tab.has_text(css("dialog"), "The port has 300 rails")
  expect tab.has_text(css("dialog"), "Railways lists up to 8")
  expect tab.has_text(css("dialog"), "Call home switch")
  tab.click("Close")
  expect tab.count(css("dialog")) == 0
}

test "a second click on a train's name chooses the whole view" {
  tab = open_tab("/")
  name = css(".board button", showing: "Teal")
  for (rides, shows_all) in [("true", "false"), ("false", "true")] {
    tab.click(name)
    expect tab.attribute(name, "aria-pressed") == rides
    expect tab.attribute("Show the whole railway", "aria-pressed") == shows_all
  }
}

test "a pause is ended at normal speed, whatever the speed was before it" {
  tab = open_tab("/")
  for (key, speed) in [("3", "Eight times as fast"), ("p", "Pause"), ("p", "Normal speed")] {
    tab.press(key)
    expect tab.attribute(speed, "aria-pressed") == "true"
  }
}

test "the rail counts and the hint say how far short the plan is" {
  set_time_limit(40m)
  var empty = Game.on_empty_prairie()
  empty.pace = :paused
  var viewer = Viewer { tab: playing_tab([empty]), twin: World(empty) }
  viewer.resize(1280, 800)
  viewer.settle()
  viewer.zoom_out()
  for (goal, counts) in [
    (vec2(178, -4), "140 to spare once the plan is built"),
    (vec2(70, -92), "38 to spare once the plan is built"),
    (vec2(70, 92), "The plan is 52 short. Lift a branch."),
  ] {
    viewer.click(goal)
    expect viewer.tab.texts(css(".spare")) == [counts]
  }

  viewer.choose(:siding)
  viewer.point_at(viewer.twin.game.railway.plan.line(main_line).poses[120].at)
  expect viewer.tab.texts(css(".hint")) == ["This takes 9 rails, which leaves the plan 61 short."]
}

test "an arrow key takes over the camera, even after a button was pressed" {
  tab = open_tab("/")
  if each(true, false) { tab.click("Pause") }
  expect tab.attribute("Show the whole railway", "aria-pressed") == "true"
  tab.press("left")
  expect tab.attribute("Show the whole railway", "aria-pressed") == "false"
}

test "a siding can be added with only the keyboard" {
  tab = open_tab("/")
  for key in ["tab", "s", "enter"] { tab.press(key) }
  expect tab.texts(css(".spare")) == ["225 to spare once the plan is built"]
}

test "with any tool and view, Enter on the map does what a click on its middle does" {
  tab = open_tab("/")
  var twin = World(Game())
  command = each(commands.Command.all)
  tab.press("tab")
  tab.press(command.key)
  command.run(edit twin)
  middle = PointerEvent { x: 640, y: 400 }
  for key in ["+", "ArrowRight", "ArrowUp", "ArrowUp", "ArrowRight", "-", "ArrowDown"] {
    tab.press(key)
    tab.press("enter")
    twin.pan(
      gestures.key(KeyEvent { key, target_is_self: true }, 1280, 800) else panic("no motion")
    )
    twin.press(middle)
    twin.release(middle)
    expect tab.texts(css(".spare"))
      == ["{twin.game.railway.spare_rails()} to spare once the plan is built"]
  }
}

test "the keyboard shows what an order would cost, and Enter on a button gives none" {
  tab = open_tab("/")
  for key in ["tab", "s", "left"] { tab.press(key) }
  expect tab.texts(css(".hint")) == ["This takes 9 rails, which leaves 225 to spare."]
  for key in ["tab", "enter"] { tab.press(key) }
  expect tab.texts(css(".hint")) == ["Click a line to add a siding, where trains can pass."]
  expect tab.texts(css(".spare")) == ["234 to spare once the plan is built"]
}

test "a town has its name and its silo, and grows as its grain rides to the port" {
  set_time_limit(40m)
  var viewer = Viewer()
  town = vec2(50, -11)
  viewer.look_at(town, 30)
  viewer.draw()
  expect viewer.tab.texts(css(".signpost")) == ["Larkspur ✓"]
  streets = List.filled_by(225, k => town + (vec2(F32(k % 15), F32(k / 15)) - 7) * 0.6)
  expect streets.any(point => is_white(viewer.color_at(point)))
  unbuilt = streets.count(point => is_grass(viewer.color_at(point)))

  viewer.wait_until(game => game.railway.towns[0].grain_sent >= 3)
  viewer.draw()
  train =
    viewer.twin.game.railway.trains.find_where(it => it.grain == 3) else panic("no grain train")
  wagon = viewer.color_at(viewer.twin.game.railway.pose_along(train, 4.5).at)
  expect wagon.r > 190 and wagon.g > 170 and wagon.b < 160
  expect streets.count(point => is_grass(viewer.color_at(point))) < unbuilt - 8

  viewer.wait_until(game => game.railway.grain_shipped >= 3)
  expect viewer.tab.is_visible("1 of 10 towns reached · 3 loads of grain")
}

test "bison graze, the machine smokes, and a signal clears for its train" {
  set_time_limit(40m)
  var viewer = Viewer()
  viewer.look_at(vec2(40, 1), 48)
  signal = viewer.twin.game.railway.plan.line(main_line + 1).poses[2].offset(0, 0.75)
  past_signal = Spot { line: main_line + 1, index: 1 }
  viewer.wait_until(game => game.railway.stock.laid(main_line + 1) >= 9)
  viewer.draw()
  expect is_red(viewer.color_at(signal))
    and is_dark_brown(viewer.color_at(viewer.twin.herds.bison[0].pose.at))

  viewer.wait_until(game => game.railway.dispatcher.is_held(past_signal))
  viewer.draw()
  expect viewer.color_at(signal).g > viewer.color_at(signal).r + 80

  viewer.wait_until(game => game.railway.stock.deck(main_line) >= 4)
  viewer.wait(2)
  chimney =
    machines.chimney(viewer.twin.game.railway, viewer.twin.game.railway.plan.line(main_line))
  viewer.look_at(chimney, 48)
  viewer.draw()
  downwind =
    List.filled_by(25, k => chimney + vec2(F32(k % 5) * 0.15 - 0.2, 0.2 + F32(k / 5) * 0.05))
  expect downwind.count(point => viewer.color_at(point).b > 130) > 10
}

test "night falls, and the lamps light the port" {
  set_time_limit(40m)
  var viewer = Viewer()
  viewer.choose(:pause)
  viewer.wait_until(game => game.seconds >= 215)
  viewer.draw()
  (prairie, by_lamp) = (viewer.color_at(vec2(22, 12)), viewer.color_at(vec2(5.5, 4.9)))
  expect prairie.r < prairie.b < 110 and by_lamp.r > max(by_lamp.b, 140)
}

test "the game goes on from where it was if the GPU is lost and comes back" {
  set_time_limit(40m)
  var viewer = Viewer()
  viewer.choose(:pause)
  counts = viewer.tab.texts(css(".counts b"))
  viewer.tab.lose_gpu(missing_for: 1s)
  viewer.tab.set_gpu_drawing(true)
  viewer.wait(2.5)
  expect viewer.tab.texts(css(".counts b")) == counts and is_water(viewer.color_at(vec2(-8, 18)))
}

test "the place that's reserved for a train is tinted with its color" {
  set_time_limit(40m)
  var viewer = Viewer()
  teal = 3
  viewer.wait_until(game => game.railway.dispatcher.runs[teal].place.kind != :yard)
  viewer.draw()
  railway = viewer.twin.game.railway
  place = railway.plan.pose_on(railway.dispatcher.runs[teal].place.lengths[1].spot, 0.5)
  tint = viewer.color_at(place.offset(0, 0.28))
  expect tint.g > tint.r + 20 and tint.b > tint.r + 10
}

test "on an upright phone, the whole view shows all that the engineer has planned" {
  set_time_limit(40m)
  var viewer = Viewer()
  viewer.resize(390, 844)
  for minutes in [10, 27] {
    viewer.hurry_to(minutes)
    viewer.settle()
    expect viewer.hidden(heap_and_plan(viewer.twin), by: viewer.panels()) == []
    expect_names_in_the_clear(viewer)
  }
}

// No name, as the browser has laid it out, is over the plan, a panel or another name.
fn expect_names_in_the_clear(viewer: Viewer) {
  names = viewer.tab.bounding_boxes(css(".signpost"))
  expect viewer.hidden(heap_and_plan(viewer.twin), by: names) == []
  for at, name in names {
    expect (viewer.panels() + names[..at]).all(other => not name.overlaps(other))
  }
}

test "the towns that the engineer has reached have their names, off the track and the panels" {
  set_time_limit(40m)
  var viewer = Viewer()
  viewer.resize(1280, 800)
  viewer.hurry_to(10)
  viewer.settle()
  expect viewer.hidden(heap_and_plan(viewer.twin), by: viewer.panels()) == []
  for town in ["Larkspur", "Two Forks", "Cottonwood", "Sweetwater"] {
    expect viewer.tab.texts(css(".signpost")).has("{town} ✓")
  }

  expect_names_in_the_clear(viewer)
}

test "lines to the map's edges are all in the whole view, with country in every corner" {
  set_time_limit(40m)
  var viewer = Viewer()
  viewer.choose(:pause)
  viewer.zoom_out()
  for goal in [vec2(70, -92), vec2(70, 92), vec2(242, -3)] {
    viewer.click(goal)
    expect not viewer.twin.game.railway.plan.joints_near(goal, 3).is_empty()
  }

  viewer.choose(:show_all)
  for (width, height) in [(390, 844), (844, 390), (1280, 800)] {
    viewer.resize(width, height)
    viewer.settle()
    viewer.draw()
    expect viewer.hidden(heap_and_plan(viewer.twin), by: viewer.panels()) == []

    expect_names_in_the_clear(viewer)

    // The page's own camera agrees, since it has the coast and a lake where the twin does.
    expect is_water(viewer.color_at(vec2(-8, 18))) and is_water(viewer.color_at(vec2(108, 16)))
    expect is_grass(viewer.color_at(vec2(26, 40)))

    // A texture's edge, if that were stretched to fill the window, would be the same all the way.
    for corner in [vec2(0, 0), vec2(1, 0), vec2(0, 1), vec2(1, 1)] {
      pixel = (viewer.twin.camera.window - 4) * corner + 2
      for inward in [vec2(1 - 2 * corner.x, 0), vec2(0, 1 - 2 * corner.y)] {
        points = List.filled_by(6, k => viewer.twin.camera.point_under(pixel + inward * F32(k * 7)))
        colors = points.map(point => viewer.color_at(point))
        expect colors.all(color => color.g > 60) and colors.any(color => color != colors[0])
      }
    }
  }
}

test "by night, at dawn and by day, track stands out at least as much as a scar, and differs" {
  set_time_limit(40m)
  var viewer = Viewer()
  viewer.resize(1280, 800)
  viewer.hurry_to(27)
  railway = copy viewer.twin.game.railway
  scars = railway.works.scars.filter(it => railway.plan.joints_near(it.from.at, 3).is_empty())
  var track = List<Span>()
  for id, line in railway.plan.lines {
    for index, span in spans(line.poses[..=railway.stock.laid(id)]) {
      if not railway.dispatcher.is_held(Spot { line: id, index }) { track.push(span) }
    }
  }

  for seconds in [215.0, 244, 247, 320] {
    viewer.wait_until(game => game.seconds >= seconds)
    viewer.draw()
    (track_color, track_contrast) = viewer.look_of(track)
    (scar_color, scar_contrast) = viewer.look_of(scars)
    expect track_contrast >= max(scar_contrast, 60) and scar_contrast > 10
    expect difference(track_color, scar_color) > 80
    if seconds == 215 {
      expect viewer.color_at(vec2(22, 14)).r < viewer.color_at(vec2(22, 14)).b < 110
    }
  }
}

test "on a phone held either way, the board is a dot and a switch for each train" {
  tab = open_tab("/")
  expect tab.bounding_box(css(".board")).width > 200
  (width, height) = each((390, 844), (844, 390))
  tab.resize(width, height)
  expect tab.bounding_box(css(".board")).width < 75
}
