// Eases the picture from what it showed to what it should show now.
import ./picture/camera
import ./picture/cloth { Cloth, ease }
import ./picture/rain { Rain }
import ./picture/scene
import ./store
import ./viewing

// The tarp starts out of sight, and is lowered into place.
pub var shown = Cloth.absent()
live wanted = Cloth.of(viewing.hung, viewing.scale)

// This runs from 0 at the side to 1 overhead.
var climb = 0.0
pub live pose = viewing.side_pose.toward(camera.from_above, @climb)

var seconds_of_rain = 0.0

pub live shower: Rain? = if viewing.play.running {
  Rain { rainfall: @rainfall, seconds: @seconds_of_rain }
} else {
  none
}

live rainfall = Cloth.of(
  scene.tarp_of(store.book.neighborhood, :one_day(viewing.date)),
  scene.scale_of(store.gardens, :one_day(viewing.date), viewing.wettest_trusted, store.unit),
)

fn prefers_stillness() -> Bool { Window.matches_media("(prefers-reduced-motion: reduce)") }

// Calls `step` in each frame with the share of the time that has passed. The last share is 1.
fn animate(milliseconds: F64, step: fn(F64)) {
  if prefers_stillness() { return step(1.0) }
  start = await Window.next_frame()
  var share = 0.0
  while share < 1.0 {
    share = min((await Window.next_frame() - start) / milliseconds, 1.0)
    step(share)
  }
}

task settle_tarp {
  restart on @wanted

  from = @shown
  if viewing.play.running {
    await animate(750.0, share => @shown = from.toward(@wanted, share, lag: 0.8))
  } else {
    await animate(450.0, share => @shown = from.toward(@wanted, share, lag: 0.0))
  }
}

task move_camera {
  restart on viewing.is_overhead

  (from, to) = (@climb, if viewing.is_overhead { 1.0 } else { 0.0 })
  if from != to {
    await animate(600.0, share => @climb = from + (to - from) * ease(share))
  }
}

task let_rain_fall {
  run while viewing.play.running

  if prefers_stillness() { return }
  loop { @seconds_of_rain = await Window.next_frame() / 1000.0 }
}
