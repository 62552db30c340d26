// What's written over the lake.
import icons { Icon }
import ../play/scores { most_stars }
import ./session

pub view Welcome() {
  <header class="welcome"><h1>"The Frost Dragon’s Lake"</h1></header>
  <footer>
    <section class="card">
      <p>"A fox is far from home. Freeze her a way across the water."</p>
      <button class="primary" on.click={session.resume()}>"Lead the dragon"</button>
    </section>
  </footer>
}

pub view Heading() {
  <hgroup>
    <p>"Night {session.number}"</p>
    <h1>{session.night.name}</h1>
  </hgroup>
}

// The bright part of the bar is what would be left after the puff that's being aimed.
pub view Breath() {
  <div class="breath">
    <p><span>"Breath"</span><b>"{session.breath_feet} ft"</b></p>
    <div
      role="meter"
      aria-label="Breath left"
      aria-valuemax={session.night.breath_feet}
      aria-valuenow={session.breath_feet}
    >
      <div class="to-spend" style.width="{percent_of_breath(session.breath_feet)}%"></div>
      <div class="to-keep" style.width="{percent_of_breath(session.feet_after_puff)}%"></div>
    </div>
  </div>
}

fn percent_of_breath(feet: Int) -> F64 { F64(feet) * 100.0 / F64(session.night.breath_feet) }

// Both hints keep their room all night, so that the lake stays put as they come and go.
pub view Hints() {
  (is_on, is_watching) = (session.outcome == :playing, session.mode == :watching)

  <footer>
    <div class="hints" role="status">
      <p class="hint" class.shown={is_on and not is_watching}>{session.night.hint}</p>
      <p class="hint" class.shown={is_on and is_watching}>
        "The dragon is finding its own way. Touch the lake to lead it again."
      </p>
    </div>
  </footer>
}

pub view Ending() {
  <footer role="status">
    match session.outcome {
      :playing => {}
      :home(stars, feet) => <section class="card won">
        <div>
          <h2>"The fox is home"</h2>
          <p>"{feet} ft of breath to spare"</p>
        </div>
        if stars is some(count) {
          <Stars count={count}/>
        } else {
          <p class="no-stars">"No stars, since the dragon helped"</p>
        }
        <button on.click={session.start(session.number)}>"Try again"</button>
        <button class="primary" on.click={session.start(session.number + 1)}>"Next night"</button>
      </section>
      :stranded => <section class="card">
        <div>
          <h2>"Out of breath"</h2>
          <p>"Needles cost least where older ice stops them soon."</p>
        </div>
        <button class="primary" on.click={session.start(session.number)}>"Try again"</button>
      </section>
    }
  </footer>
}

pub view Stars(count: Int) {
  <span class="stars" role="img" aria-label="{count} of {most_stars} stars">
    for k in 0..most_stars {
      <span class.earned={k < count}><Icon name={icons.star}/></span>
    }
  </span>
}
