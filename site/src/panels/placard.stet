// The ravine's name, and how the nose measures up to it.
import ../level { Level }
import ../puzzle { Puzzle }
import ../ravine_id { RavineId }

pub view Placard(id: RavineId, level: Level, now: Puzzle) {
  live excess = now.scene.nose - now.span

  <hgroup>
    <p>{level.billing.heading()}</p>
    <h2>"{id.label()}. {level.name}"</h2>
  </hgroup>
  <dl class="measures">
    <div><dt>"Gap"</dt><dd>"{now.span} ft"</dd></div>
    <div><dt>"Nose"</dt><dd>"{now.scene.nose} ft"</dd></div>
    <div class="difference" class.over={@excess > 0}>
      if @excess == 0 {
        <dt>"Fit"</dt><dd>"Exact"</dd>
      } else {
        <dt>
          if @excess > 0 { "Over by" } else { "Short by" }
        </dt>
        <dd>"{@excess.abs()} ft"</dd>
      }
    </div>
  </dl>
}
