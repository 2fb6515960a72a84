import ../test_helpers/tangles { Doodle, Redraw, redraw, tangle }
import ../test_helpers/watching { add_siding, build_to }

test "any plan that a player can draw passes" (doodles: [Doodle; 8], redraws: [Redraw; 4]) {
  var drawn = tangle(doodles)
  expect is_sound_plan(drawn)
  redraw(edit drawn, redraws)
  expect is_sound_plan(drawn)
}

test "a railway passes at every tick, while it's built to the map's edges and lifted again" {
  set_time_limit(5m)
  var railway = Railway()
  build_to(edit railway, 60, 0)
  (x, y) = each((F32(50), F32(-11)), (F32(70), F32(-94)), (F32(244), F32(0)), (F32(6), F32(50)))
  build_to(edit railway, x, y)
  add_siding(edit railway, 40, 3)
  add_siding(edit railway, x, y)
  for tick in 0..36_000 {
    if tick == 18_000 { railway.obey(:lift(Joint { line: main_line, index: 0 })) }
    expect passes(railway)
    railway.tick()
  }

  expect railway.works.scars.size > 0
}
