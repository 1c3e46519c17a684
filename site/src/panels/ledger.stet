// The year, the size of the island, and what has become of everything that erupted.
import ../figures
import ./units

pub view Ledger() {
  tally = figures.tally
  volumes = units.volumes(tally)

  <header class="lets-presses-through">
    <h1>"An Island for a While"</h1>
    <p class="date"><b>"Year {figures.today.year}"</b><span>{units.area(tally.land)}</span></p>
    <div class="shares" aria-hidden="true">
      <i class="lava" style.flex-grow="{tally.lava}"></i>
      <i class="rock" style.flex-grow="{tally.rock}"></i>
      <i class="ash" style.flex-grow="{tally.ash}"></i>
    </div>
    <dl class="ledger">
      <dt class="swatch lava">"Lava"</dt>
      <dd>"{volumes.lava.with_commas()} m³"</dd>
      <dt class="swatch rock">"Rock"</dt>
      <dd>"{volumes.rock.with_commas()} m³"</dd>
      <dt class="swatch ash">"Ash"</dt>
      <dd>"{volumes.ash.with_commas()} m³"</dd>
      <dt class="swatch">"Erupted"</dt>
      <dd>"{units.cubic_meters(figures.erupted).with_commas()} m³"</dd>
    </dl>
  </header>
}
