// The viewer's tools, and their keys.
import icons { Icon }
import widgets/shortcuts { Command }
import ./session { Tool }

pub type Action = choose(Tool) | pause | hurry

pub const commands: List<Command<Action>> = [
  Command { id: :choose(:wasp), label: "Bring wasps", keys: "w" },
  Command { id: :choose(:sugar), label: "Spill sugar", keys: "s" },
  Command { id: :choose(:look), label: "Look at a creature", keys: "l" },
  Command { id: :choose(:adopt), label: "Adopt a leaf", keys: "a" },
  Command { id: :pause, label: "Pause", keys: "p" },
  Command { id: :hurry, label: "Go faster", keys: "f" },
]

table hint_for(tool: Tool, is_ward_feeding: Bool) -> Str {
  :wasp  | _     => "Tap near a caterpillar, and watch its price climb."
  :sugar | _     => "Tap a stem to tempt the guards away."
  :look  | _     => "Tap a caterpillar or an ant to read its mind."
  :adopt | false => "Tap a leaf to raise its caterpillar yourself."
  :adopt | true  => "Tap an ant to wave her over to your ward."
}

pub fn perform(action: Action) {
  match action {
    :choose(tool) => session.choose(tool)
    :pause => session.toggle_pause()
    :hurry => session.toggle_speed()
  }
}

pub view Toolbar() {
  <div class="panel controls">
    <p class="hint">{hint_for(session.tool, session.world.feeding_ward() is not none)}</p>
    <div class="row">
      <div class="segmented" role="group" aria-label="Tool">
        <ToolButton tool={:wasp}><Icon name={icons.bug}/>"Wasp"</ToolButton>
        <ToolButton tool={:sugar}><Icon name={icons.droplets}/>"Sugar"</ToolButton>
        <ToolButton tool={:look}><Icon name={icons.search}/>"Look"</ToolButton>
        <ToolButton tool={:adopt}><Icon name={icons.heart}/>"Adopt"</ToolButton>
      </div>
      <button
        class="ghost icon"
        aria-label="Pause"
        data-tip="Pause"
        aria-pressed={session.is_paused}
        on.click={perform(:pause)}
      >
        <Icon name={icons.pause}/>
      </button>
      <button
        class="ghost icon"
        aria-label="Go faster"
        data-tip="Go faster"
        aria-pressed={session.is_fast}
        on.click={perform(:hurry)}
      >
        <Icon name={icons.fast_forward}/>
      </button>
    </div>
  </div>
}

view ToolButton(tool: Tool, children: view()) {
  <button aria-pressed={session.tool == tool} on.click={session.choose(tool)}>children()</button>
}
