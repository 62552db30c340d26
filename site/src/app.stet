// The page: it finds a GPU, and passes the pointer and the keys to the game.
import browser
import gpu
import widgets/tooltips
import ./page/controls
import ./page/frames
import ./page/hands
import ./page/hud
import ./page/session
import ./page/touches
import ./play/game
import ./play/instinct
import ./play/puff
import ./rules/lake

// Only `let_fall` passes a lake's time or sows it, so its claims cover every seed.
claim never uses lake.Lake.advance except [puff.let_fall]
claim never uses lake.Lake.sow except [puff.let_fall]

// Only the game takes a puff back, so its claims cover every refund.
claim never uses lake.Lake.take_back except [game.Game.take_back]

// Only the player's letting go and the dragon's instinct puff, so their claims cover every puff.
claim never uses game.Game.blow except [game.Game.release, instinct.Instinct.steer]

var screen: HTMLCanvasElement? = none
var has_gpu: Bool? = none

// A browser may take its GPU away, as after a long sleep, and then have none for a while.
task find_gpu {
  loop {
    @has_gpu = await gpu.start()
    if @has_gpu == true {
      await gpu.lost()
      @has_gpu = none
    }

    await sleep(2s)
  }
}

task play {
  run while @has_gpu == true and @screen is some(canvas)

  await frames.run(canvas)
}

view Page() {
  <main
    class="dark"
    on.mount={touches.guard_buttons(element)}
    on.keydown={controls.run_shortcut(event)}
  >
    <Lake/>
    if @has_gpu == false {
      <p class="no-gpu">"This page needs WebGPU."</p>
    } else if session.mode == :welcome {
      <hud.Welcome/>
    } else {
      <header>
        <hud.Heading/>
        if session.outcome is not :home(_, _) { <hud.Breath/> }
        <controls.Toolbar/>
      </header>
      <hud.Hints/>
      <hud.Ending/>
    }
    <controls.Sheets/>
    <tooltips.Tooltips/>
  </main>
}

view Lake() {
  <canvas
    id="lake"
    role="application"
    aria-label="A dark lake. Lead the dragon with the pointer or the arrow keys. Hold the pointer or the space bar, and let go to puff."
    tabindex="0"
    on.mount={@screen = element}
    on.pointermove={hands.point(event)}
    on.pointerdown={
      hands.point(event)
      if event.button == 0 { hands.draw_breath(:pointer(event.id)) }
    }
    on.pointerup={hands.release(:pointer(event.id))}
    on.pointercancel={session.cancel()}
    on.keydown={hands.lead_by_key(event)}
    on.keyup={if event.key == " " { hands.release(:space_bar) }}
    on.blur={session.cancel()}
  ></canvas>
}
