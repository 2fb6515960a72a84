// The signals at each end of a siding. One shows green while its train is cleared to pass it.
import shading { sign, srgb, vec2 }
import ../rules/dispatcher { Spot }
import ../rules/plan { siding_lengths, taper_lengths }
import ../rules/pose { Pose }
import ../rules/railway { Railway }
import ../rules/routes
import ./shapes { Scene }
import ./trains { iron }

const green = srgb(0x4dff7a)
const red = srgb(0xff3b2e)

pub fn add_all(edit scene: Scene, railway: Railway) {
  for place in routes.open_loops(railway.plan, railway.stock) {
    siding = railway.plan.line(place.siding)
    far_end = railway.plan.pose_on(place.outbound_stop(), 1)
    outward = sign(far_end.bearing_to(siding.poses[siding_lengths - taper_lengths].at)) * 0.75
    way_out = Spot { ..place.outbound_stop(), index: place.outbound_stop().index + 1 }
    way_home = Spot { line: siding.id, index: taper_lengths - 1 }
    add_signal(
      edit scene,
      far_end.moved(0, -outward),
      is_cleared(railway, way_out, is_outbound: true),
    )
    add_signal(
      edit scene,
      siding.poses[taper_lengths].moved(0, outward),
      is_cleared(railway, way_home),
    )
  }
}

fn is_cleared(railway: Railway, spot: Spot, is_outbound: Bool = false) -> Bool {
  railway.dispatcher.runs.any(
    run => run.is_outbound == is_outbound and run.held.any(length => length.spot == spot)
  )
}

fn add_signal(edit scene: Scene, pose: Pose, is_clear: Bool) {
  scene.add(:dome, pose, vec2(0.08, 0.08), iron, top: 1)
  scene.add(:dome, pose, vec2(0.44, 0.44), iron, top: 1.1, base: 1)
  scene.add(:light, pose, vec2(0.28, 0.28), if is_clear { green } else { red })
}
