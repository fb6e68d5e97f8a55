// The buttons and the sliders.
import icons { Icon }
import ../art/scene { Lens }
import ../rules/house { RoomSetting }
import ../rules/packings { Packing }
import ../rules/thermostat { Dial }
import ./kept
import ./keeping { DeleteButton, KeepButton }
import ./state { Speed }

pub view Controls(is_open: Bool, packing: Packing?, dial: Dial, room_setting: RoomSetting) {
  <div class="controls">
    <Group label="Door">
      <button class="primary" on.click={state.send(:toggle_door)}>
        if is_open { "Shut the door" } else { "Open the door" }
      </button>
      <button on.click={state.send(:open_for_a_while)}>
        <Icon name={icons.timer}/>"Open for 10 min"
      </button>
    </Group>
    <div class="sliders">
      <Group label="Thermostat, {dial}°C">
        <input
          type="range"
          aria-label="Thermostat"
          min="1"
          max="7"
          value={dial}
          on.input={state.send(:turn_dial(value))}
        />
      </Group>
      <Group label="Room, {room_setting}°C">
        <input
          type="range"
          aria-label="Room"
          min="15"
          max="30"
          value={room_setting}
          on.input={state.send(:set_room(value))}
        />
      </Group>
    </div>
    <Group label="Start again with">
      <div class="segmented">
        for choice in packings.ready_made key choice.label() {
          <StartButton choice={choice} packing={packing}/>
        }
      </div>
      for own in kept.all key own.name {
        <div class="segmented">
          <StartButton choice={:kept(own)} packing={packing}/>
          <DeleteButton own={own}/>
        </div>
      }
      <KeepButton/>
    </Group>
  </div>
}

view StartButton(choice: Packing, packing: Packing?) {
  <button aria-pressed={packing == choice} on.click={state.send(:repack(choice))}>
    {choice.label()}
  </button>
}

// These change only how the kitchen is watched.
pub view ViewControls() {
  <div class="controls">
    <Group label="View">
      <div class="segmented">
        for choice in Lens.all {
          <button aria-pressed={state.lens == choice} on.click={state.set_lens(choice)}>
            {choice.label}
          </button>
        }
      </div>
    </Group>
    <Group label="Speed">
      <div class="segmented">
        for choice in Speed.all {
          <button aria-pressed={state.speed == choice} on.click={state.set_speed(choice)}>
            {choice.label}
          </button>
        }
      </div>
    </Group>
  </div>
}

view Group(label: Str, children: view()) {
  <div role="group" aria-label={label}>
    <small class="muted">{label}</small>
    <div class="row">children()</div>
  </div>
}
