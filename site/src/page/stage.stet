// The canvas. It steps the world and draws it on each frame.
import browser
import gpu
import graphics
import ../choices { Pace }
import ../scene/picture
import ./cursor
import ./hands
import ./lens
import ./pointing
import ./ripper
import ./studio
import ./toolbar

var screen: HTMLCanvasElement? = none
pub var has_gpu: Bool? = none

// A browser may take its GPU away, as after a long sleep, and then have none for a while. The world
// keeps nothing there, so the quilt survives that.
task find_gpu {
  loop {
    @has_gpu = await gpu.start()
    if @has_gpu == true {
      await gpu.lost()
      @has_gpu = none
    }

    await sleep(2s)
  }
}

task play {
  run while @has_gpu == true and @screen is some(canvas)

  var last_frame = await Window.next_frame()
  loop {
    now = await Window.next_frame()
    lens.measure()
    pace = if ripper.is_asking { Pace.paused } else { toolbar.pace }

    // A hidden tab gets no frames, so the gap is limited.
    studio.step(min((now - last_frame) / 1000.0, 0.25), pace, lens.plan)
    last_frame = now
    graphics.resize_to_display(canvas)
    picture.draw(canvas, studio.current, lens.camera, toolbar.tool.outlines() + cursor.crosshairs())
  }
}

pub view Stage() {
  <main>
    <canvas
      role="application"
      tabindex="0"
      aria-describedby="key-help"
      aria-label="A bed on which a patchwork quilt grows, beside a bag of scraps and a cutting mat"
      on.mount={@screen = element}
      on.pointerdown={hands.put_down(event)}
      on.pointermove={hands.move(event)}
      on.pointerup={hands.lift(event)}
      on.pointercancel={hands.cancel(event)}
      on.pointerenter={pointing.enter(event)}
      on.pointerleave={pointing.leave(event)}
      // A browser follows a finger's tap with a click, which would answer the ripper's question.
      on.touchend={event.prevent_default()}
      on.wheel={hands.turn_wheel(event)}
      on.keydown={cursor.key_down(event)}
      on.keyup={cursor.key_up(event)}
      on.blur={cursor.put_away()}
    ></canvas>
    <p id="key-help" class="key-help">
      "Arrows move, and with Shift by 1 cm. Space taps, or brushes or unpicks while it’s held. + and − zoom."
    </p>
    <lens.ZoomButtons/>
    if @has_gpu == false { <p class="alert warning">"This page needs WebGPU."</p> }
  </main>
}
