// The settings of one side of the argument.
import icons { Icon }
import ../rules/routine { Side }
import ./argument { Party }
import ./draft { Length }
import ./kept
import ./state

fn choose_packing(party: Party, name: Str) {
  chosen = kept.known.first_where(packing => packing.label() == name) else return
  argument.change(party, it => it.packing = chosen)
}

fn watch(side: Side) {
  state.send(:watch(side))
  Window.scroll_into_view("stage")
}

pub view SideSettings(party: Party) {
  live typed = argument.drafts[Int(party)]
  live checked = @typed.check()

  <fieldset class="party party-{party.name}">
    <legend>"Side {party.label}"</legend>
    <label>
      "Packing"
      <select
        aria-label="Packing for {party.label}"
        value={@typed.packing.label()}
        on.change={choose_packing(party, value)}
      >
        for choice in kept.known key choice.label() {
          <option value={choice.label()}>{choice.label()}</option>
        }
      </select>
    </label>
    <div class="pair">
      <label>
        "Dial"
        <select
          aria-label="Dial for {party.label}"
          value={@typed.dial}
          on.change={argument.change(party, it => it.dial = value)}
        >
          for dial in 1..=7 { <option value={dial}>"{dial}°"</option> }
        </select>
      </label>
      <label>
        "Openings"
        <input
          inputmode="numeric"
          aria-label="Openings for {party.label}"
          value={@typed.openings}
          on.input={argument.change(party, it => it.openings = value)}
        />
      </label>
    </div>
    <LengthFields
      label="Each open"
      party={party}
      length={@typed.open}
      on.change={argument.change(party, it => it.open = value)}
    />
    <LengthFields
      label="Shut between"
      party={party}
      length={@typed.shut}
      is_disabled={@typed.is_single()}
      on.change={argument.change(party, it => it.shut = value)}
    />
    <button
      disabled={@checked is :refused(_)}
      on.click={if @checked is :allowed(side) { watch(side) }}
    >
      <Icon name={icons.eye}/>"Watch {party.label}"
    </button>
    if @checked is :refused(reason) { <small class="danger" role="alert">{reason}</small> }
  </fieldset>
}

view LengthFields(
  label: Str,
  party: Party,
  length: Length,
  is_disabled: Bool = false,
  on.change: Length,
) {
  <fieldset class="length" disabled={is_disabled}>
    <legend>{label}</legend>
    <div class="pair">
      <label class="input">
        <input
          inputmode="numeric"
          aria-label="{label} for {party.label}, minutes"
          value={length.minutes}
          on.input={on.change(Length { ..length, minutes: value })}
        />
        "min"
      </label>
      <label class="input">
        <input
          inputmode="numeric"
          aria-label="{label} for {party.label}, seconds"
          value={length.seconds}
          on.input={on.change(Length { ..length, seconds: value })}
        />
        "s"
      </label>
    </div>
  </fieldset>
}
