// The toolbar, its keyboard shortcuts, and the dialogs that it opens.
import icons { Icon }
import widgets/dialog
import widgets/shortcuts { Command }
import ../play/nights
import ./chimes
import ./frames
import ./hud { Stars }
import ./progress
import ./session
import ./touches { AnyFingerButton }

type Action = take_back | restart | change_speed | watch | sound | choose_night | help

const take_back = Command { id: Action.take_back, label: "Take back the last puff", keys: "z" }

const plain_commands: List<Command<Action>> = [
  Command { id: Action.restart, label: "Start this night again", keys: "r" },
  Command { id: Action.change_speed, label: "Change the speed", keys: "s" },
  Command { id: Action.watch, label: "Let the dragon play", keys: "w" },
  Command { id: Action.sound, label: "Sound", keys: "m" },
  Command { id: Action.choose_night, label: "Choose a night", keys: "n" },
  Command { id: Action.help, label: "How to play", keys: "?" },
]

const commands: List<Command<Action>> = [take_back] + plain_commands

type Sheet = night_list | instructions

var sheet: Sheet? = none
var listener = shortcuts.Listener()

pub fn run_shortcut(event: KeyEvent) {
  if session.mode != :welcome and @listener.press(event, commands) is some(chosen) { run(chosen) }
}

fn run(chosen: Action) {
  match chosen {
    :take_back => session.take_back()
    :restart => session.start(session.number)
    :change_speed => frames.change_speed()
    :watch => session.set_mode(if session.mode == :watching { :playing } else { :watching })
    :sound => chimes.toggle()
    :choose_night => @sheet = :night_list
    :help => @sheet = :instructions
  }
}

pub view Toolbar() {
  <nav aria-label="Game">
    <TakeBackButton/>
    for command in plain_commands key command.label {
      <button
        class="ghost icon"
        aria-label={command.label}
        aria-pressed={is_pressed(command.id)}
        data-tip={command.label}
        data-tip-keys={command.keys.upper_ascii()}
        on.click={run(command.id)}
      >
        <Face button={command.id}/>
      </button>
    }
  </nav>
}

// This one is used in the middle of play, so it leaves the lake its keys and any held breath. It
// does that even when it's dimmed, which a button that's `disabled` couldn't.
view TakeBackButton() {
  <AnyFingerButton
    class="ghost icon"
    aria-label={take_back.label}
    aria-disabled={not session.can_take_back}
    data-tip={take_back.label}
    data-tip-keys={take_back.keys.upper_ascii()}
    on.mousedown={event.prevent_default()}
    on.press={
      run(take_back.id)
      Window.focus("lake")
    }
  >
    <Face button={take_back.id}/>
  </AnyFingerButton>
}

view Face(button: Action) {
  match button {
    :take_back => <Icon name={icons.undo_2}/>
    :restart => <Icon name={icons.rotate_ccw}/>
    :change_speed => "{frames.speed.label}"
    :watch => <Icon name={icons.eye}/>
    :sound => <Icon name={if chimes.is_on { icons.volume_2 } else { icons.volume_x }}/>
    :choose_night => <Icon name={icons.moon_star}/>
    :help => <Icon name={icons.circle_question_mark}/>
  }
}

// This is none for a button that isn't a switch.
fn is_pressed(button: Action) -> Bool? {
  match button {
    :watch => session.mode == :watching
    :sound => chimes.is_on
    else => none
  }
}

pub view Sheets() {
  if @sheet is some(shown) {
    title = if shown == :night_list { "Choose a night" } else { "How to play" }
    <dialog.Dialog aria-label={title} on.close={@sheet = none}>
      <div class="stack">
        <div class="row">
          <h2>{title}</h2>
          <button class="ghost icon end" aria-label="Close" on.click={@sheet = none}>
            <Icon name={icons.x}/>
          </button>
        </div>
        if shown == :night_list { <NightList/> } else { <Instructions/> }
      </div>
    </dialog.Dialog>
  }
}

view NightList() {
  <div class="nights">
    for number in progress.open_nights() {
      <button
        class="ghost"
        on.click={
          @sheet = none
          session.start(number)
        }
      >
        <span>"{number}. {nights.night(number).name}"</span>
        <Stars count={progress.stars_on(number)}/>
      </button>
    }
  </div>
}

view Instructions() {
  <p>
    "Move to lead the dragon. Hold to draw a deeper breath, drag to turn it, and let go to puff. "
    "Or use the arrow keys, and hold the space bar. Escape lets a breath go unused."
  </p>
  <p>
    "Each seed grows a needle that runs until it strikes older ice, and every foot of it costs a "
    "foot of breath. A quick puff in its path can head one off. Warm springs swallow them whole."
  </p>
  <p>
    "Small pools with ice all round them freeze. The fox steps between panes that share an edge. "
    "Getting her home earns a star, and you get two for sparing a fifth of your breath, or three "
    "for two fifths. If you let the dragon play and it makes a puff of its own before she’s home, "
    "the night earns no stars, even if you take that puff back."
  </p>
  <p>
    "Made a slip? For 2 seconds after you let go, Z takes back the last puff, and so does the "
    "first button. Its needles vanish and all their breath comes back, at no cost in stars, while "
    "everything else carries on. It’s too late once a pane has frozen along one of them."
  </p>
  <p>
    "A geyser sleeps for 4 seconds and is awake for 3, and its ring counts down to each change. "
    "Asleep it’s plain water, and awake it’s a spring. As it wakes, it swallows any needle in its "
    "circle that’s still growing at either end. Freeze a pane over its middle to cap it for good. "
    "That pool only freezes while the geyser sleeps."
  </p>
  <shortcuts.Sheet commands={commands}/>
}
