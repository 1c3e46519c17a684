// The buttons, and a line that says what to try next, unless there's trouble keeping the island.
import icons { Icon }
import widgets/dialog
import widgets/tooltips
import ../figures
import ../keeper
import ../presses
import ../rules/column { meter }
import ../rules/terrain { Tally }
import ../session
import ../switches
import ../vent { Input }
import ../viewer

pub view Controls() {
  <div class="controls" role="group" aria-label="Controls">
    <Toggle
      label="Erupt by itself"
      icon={icons.flame}
      is_on={switches.is_restless}
      on.toggle={session.toggle_restless()}
    />
    <Toggle
      label="See the heat"
      icon={icons.thermometer}
      is_on={switches.shows_heat}
      on.toggle={switches.set_heat(not switches.shows_heat)}
    />
    <Toggle
      label="Hurry the years"
      icon={icons.fast_forward}
      is_on={switches.is_hurried}
      on.toggle={switches.set_hurried(not switches.is_hurried)}
    />
    <Toggle
      label="Pause"
      icon={icons.pause}
      is_on={switches.is_paused}
      on.toggle={session.toggle_pause()}
    />
    <button
      class="icon"
      aria-label="Take back the eruption"
      data-tip="Take back the eruption"
      disabled={viewer.year_to_go_back_to is none}
      on.click={await ask_to_take_back()}
    >
      <Icon name={icons.skip_back}/>
    </button>
    <button
      class="icon"
      aria-label="Empty the sea"
      data-tip="Empty the sea"
      on.click={await ask_to_empty()}
    >
      <Icon name={icons.rotate_ccw}/>
    </button>
  </div>
  if keeper.notice is some(notice) {
    <p class="hint notice stops-presses" role="alert">{notice}</p>
  } else if switches.is_paused {
    <p class="hint lets-presses-through">
      "The years are paused. Hold to erupt, or turn off Pause."
    </p>
  } else {
    <p class="hint lets-presses-through">{hint(viewer.input, figures.tally)}</p>
  }
  <tooltips.Tooltips/>
  <dialog.ConfirmDialog/>
}

view Toggle(label: Str, icon: icons.Drawing, is_on: Bool, on.toggle) {
  <presses.Switch
    class="icon"
    aria-label={label}
    data-tip={label}
    aria-pressed={is_on}
    on.switch={on.toggle()}
  >
    <Icon name={icon}/>
  </presses.Switch>
}

fn ask_to_take_back() {
  year = viewer.year_to_go_back_to else return
  detail = "The island will go back to the year {year}."
  if await dialog.confirm("Take back the last eruption?", detail: detail, accept: "Take it back") {
    session.take_back_the_eruption()
  }
}

fn ask_to_empty() {
  detail = "The island and its chart will be lost."
  if await dialog.confirm("Empty the sea?", detail: detail, accept: "Empty it") {
    session.empty_the_sea()
  }
}

// With less lava than this about, the vent is still drowned.
const flowing_lava = 60 * meter

fn hint(input: Input, tally: Tally) -> Str {
  if input.is_pressed() {
    if tally.lava < flowing_lava {
      "Water shatters the lava into ash. Keep holding."
    } else {
      "Drag to draw the vent along, or let go to see the years pass."
    }
  } else if input.is_restless or tally.ash == 0 {
    "Press and hold on the shallows to feed a vent."
  } else if tally.land == 0 {
    "The sea has it all. Hold longer, since rock outlasts ash."
  } else if tally.ashy_land * 10 >= tally.land {
    "The waves take the loose ash first. Hold to erupt again."
  } else {
    "Rock gives way slowly. Hold to erupt again, or hurry the years."
  }
}

test "the hint for a held vent goes by its lava, and not by what older islands left" {
  held = Input { gesture: :holding(none) }
  expect hint(held, Tally { rock: 9000 * meter, ash: 9000 * meter }).starts_with("Water shatters")
  expect hint(held, Tally { lava: 500 * meter, ash: 900_000 * meter }).starts_with("Drag")
}
