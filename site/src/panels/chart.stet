// The chart of each century's coast. It's small in a corner, and opens out when it's clicked.
import icons { Icon }
import uploads
import widgets/dialog
import ../figures
import ../island_file
import ../rules/coast { Coast, points_per_cell }
import ../rules/grid
import ../saving
import ../session
import ./drafting { Sheet, hue, svg_path }
import ./units

const hundred_meters = 100 / grid.cell_meters * points_per_cell

pub view Chart() {
  var is_open = false

  <button class="plain paper corner" aria-label="Open the chart" on.click={@is_open = true}>
    <Coasts newest={figures.today} most_outlines={6}/>
    <span class="caption">
      "Chart of coasts"
      <small>{figures.coasts.size.with_noun("century", "centuries")}</small>
    </span>
  </button>
  if @is_open {
    <dialog.Dialog
      class="light paper opened"
      aria-label="Chart of coasts"
      on.close={@is_open = false}
    >
      <div class="caption">
        <h2>"Chart of coasts"</h2>
        <button class="ghost icon" aria-label="Close" on.click={@is_open = false}>
          <Icon name={icons.x}/>
        </button>
      </div>
      <FileButtons on.open={@is_open = false}/>
      <Atlas/>
    </dialog.Dialog>
  }
}

view FileButtons(on.open) {
  var is_refused = false

  action open(file: File) {
    restart if running

    @is_refused = false
    snapshot = await island_file.read_file(file) else {
      @is_refused = true
      return
    }

    detail =
      "It's in the year {snapshot.island.year}. The present island and its chart will be lost."
    if await dialog.confirm("Open this island?", detail: detail, accept: "Open it") {
      session.open_island(snapshot)
      on.open()
    }
  }

  <div class="files">
    <button class="small" on.click={saving.ask_for_a_download()}>"Save to a file"</button>
    <uploads.FileButton class="small" multiple={false} on.files={for file in value { open(file) }}>
      "Open a file"
    </uploads.FileButton>
    if @is_refused {
      <p role="alert">"That file isn't an island that this page can open."</p>
    }
  </div>
}

// The chart as it stood in any century, beside a list to choose one from.
view Atlas() {
  var year: Int? = none
  live chosen = figures.coasts.first_where(past => @year == past.year) else figures.today

  <div class="atlas">
    <Coasts newest={@chosen} most_outlines={12}/>
    <div class="centuries" role="group" aria-label="Centuries">
      <button class="plain" aria-pressed={@year is none} on.click={@year = none}>
        <b>"Today"</b>
        <small>{units.area(figures.today.land)}</small>
      </button>
      for past in reverse figures.coasts {
        <button class="plain" aria-pressed={@year == past.year} on.click={@year = past.year}>
          <b style.color="oklch(0.5 0.15 {hue(past)})">"Year {past.year}"</b>
          <small>{units.area(past.land)}</small>
        </button>
      }
      if figures.coasts.is_empty() { <p>"The first survey is in the year 100."</p> }
    </div>
  </div>
}

// One coast is drawn as land, under the outlines of those before it.
view Coasts(newest: Coast, most_outlines: Int) {
  live last_century = newest.year / 100 * 100
  live earlier = drafting.latest(figures.coasts, @last_century, most_outlines)
  live sheet = drafting.sheet_for(@earlier, newest)

  <svg
    viewBox="{@sheet.left} {@sheet.top} {@sheet.width} {@sheet.height}"
    font-size={@sheet.width / 36}
    role="img"
    aria-label="Coasts up to the year {newest.year}"
  >
    <Graticule sheet={@sheet}/>
    <path class="land" d={svg_path(newest)}/>
    for past in @earlier { <Outline past={past}/> }
  </svg>
}

view Outline(past: Coast) {
  <path class="outline" d={svg_path(past)} stroke="oklch(0.55 0.15 {hue(past)})"/>
  if drafting.label_place(past) is some(place) {
    <text class="year" x={place.x} y={place.y} fill="oklch(0.45 0.15 {hue(past)})">
      "{past.year}"
    </text>
  }
}

// Lines every hundred meters, and a note that says so.
view Graticule(sheet: Sheet) {
  (right, bottom) = (sheet.left + sheet.width, sheet.top + sheet.height)

  for k in sheet.left / hundred_meters..=right / hundred_meters {
    <line x1={k * hundred_meters} x2={k * hundred_meters} y1={sheet.top} y2={bottom}/>
  }
  for k in sheet.top / hundred_meters..=bottom / hundred_meters {
    <line y1={k * hundred_meters} y2={k * hundred_meters} x1={sheet.left} x2={right}/>
  }
  <text class="scale" x={sheet.left + sheet.width / 50} y={bottom - sheet.width / 50}>
    "Squares of 100 m"
  </text>
}
