// The page: it finds a GPU, and draws the lake on each frame.
import browser
import gpu
import ./page/hud
import ./page/session

var screen: HTMLCanvasElement? = none
var has_gpu: Bool? = none

// A browser may take its GPU away, as after a long sleep, and then have none for a while.
task find_gpu {
  loop {
    @has_gpu = await gpu.start()
    if @has_gpu == true {
      await gpu.lost()
      @has_gpu = none
    }

    await sleep(2s)
  }
}

task play {
  run while @has_gpu == true and @screen is some(canvas)

  await session.run(canvas)
}

view Page() {
  <main class="dark">
    <canvas
      role="img"
      aria-label="A dark lake in the snow"
      on.mount={@screen = element}
      on.pointermove={session.point(event)}
      on.pointerdown={
        session.point(event)
        session.press()
      }
      on.pointerup={session.release()}
      on.pointercancel={session.cancel()}
    ></canvas>
    if session.mode == :welcome {
      <hud.Welcome/>
    } else {
      <header>
        <hud.Heading/>
        <hud.Breath/>
      </header>
      <hud.Caption/>
    }
    if @has_gpu == false { <p class="no-gpu">"This page needs WebGPU."</p> }
  </main>
}
