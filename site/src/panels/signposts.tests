import extra/gestures { Motion }
import ../rules/pose { along_curve, distance }
import ../test_helpers/playing { click, without_engineer }
import ../test_helpers/windows { ledger }

fn box_of(post: Signpost) -> Area {
  around(vec2(F32(post.x), F32(post.y)), size_of(post.name, post.font_size) / 2 - 0.5)
}

fn places(railway: Railway, camera: Camera) -> List<(Text, Int, Int, Int)> {
  in_view(railway, camera).map(post => (post.name, post.x, post.y, post.font_size))
}

test "whatever the plan and the view, a name is by its town and hides no track, panel or name" (
  goals: [(u8, u8); 4],
  is_phone: Bool,
  zoom: u8,
) {
  var world = without_engineer()
  for (town, shift) in goals {
    goal = townsites[town % 10].at + direction(F32(shift)) * F32(shift % 9)
    click(edit world, :sketch, goal.x, goal.y)
  }

  world.camera.resize(if is_phone { vec2(390, 844) } else { vec2(1280, 800) }, [ledger])
  world.pan(Motion { x: 0, y: 400, scale: 0.05 + F64(zoom % 40) / 40 })
  camera = world.camera
  track = world.game.railway.plan.lines.values().flat_map(
    line => List.filled_by(line.size() * 4 + 1, k => along_curve(line.poses, F32(k) / 4).at)
  )

  posts = in_view(world.game.railway, camera)
  for at, post in posts {
    box = box_of(post)
    town = townsites.first_where(it => it.name == post.name) else panic("no such town")
    nearest = camera.point_under(camera.pixel_of(town.at).max(box.low).min(box.high))
    expect distance(nearest, town.at) < reach
    expect track.all(
      it => not box.overlaps(around(camera.pixel_of(it), vec2(0.5, 0.5) * camera.scale))
    )
    expect not box.overlaps(ledger) and posts[..at].all(other => not box.overlaps(box_of(other)))
  }
}

test "names keep their places while the line is laid, and as their towns are reached" {
  var world = without_engineer()
  click(edit world, :sketch, 96, -6)
  world.advance(10)
  (before, reached) = (places(world.game.railway, world.camera), world.game.railway.towns_reached())
  for frame in 0..2000 {
    world.advance(0.05 + F64(frame % 7) * 0.02)
    expect places(world.game.railway, world.camera) == before
  }

  expect before.size >= 2 and world.game.railway.towns_reached() > reached
}

test "a name that's left out from far off is shown once the player zooms in on its town" {
  var world = without_engineer()
  town = townsites[each(0..10)]
  click(edit world, :sketch, town.at.x, town.at.y - 5)
  world.camera.resize(vec2(240, 160), [])
  world.pan(Motion { x: 0, y: 0, scale: 0 })
  expect in_view(world.game.railway, world.camera).size < 10

  world.camera.resize(vec2(390, 844), [ledger])
  for _ in 0..4 {
    shift = (world.camera.window / 2 - world.camera.pixel_of(town.at)).to_f64()
    world.pan(Motion { x: 195, y: 422, dx: shift.x, dy: shift.y, scale: 3 })
    if world.camera.scale < 10 { continue }
    expect in_view(world.game.railway, world.camera).any(post => post.name == town.name)
  }
}
