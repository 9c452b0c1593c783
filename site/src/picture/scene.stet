import ../on_show
import ../preview
import ../rules/mountain { Farm }
import ../rules/walk { peals_of }
import ./backdrop { Backdrop, Plants }
import ./barn { Barn }
import ./cattle { Cattle }
import ./forecast { Forecast }
import ./hearing { Earshot, SoundMap }
import ./layout { frame }
import ./signpost { Signpost }
import ./terrain { Terrain }

live chart = on_show.game.chart
live peals = peals_of(preview.herd, on_show.mountain)

// What moves has a layer of its own, so that the scenery isn't painted again for each frame.
pub view Scene() {
  <div class="scene" key={on_show.game.level.id}>
    <svg viewBox={frame} aria-hidden="true"><Scenery/></svg>
    <svg class="moving" viewBox={frame} role="img" aria-label="The herd on the mountain">
      if @peals.first_where(it => it.bell == preview.sounded) is some(peal) {
        <Earshot peal={peal} mountain={on_show.mountain}/>
      }
      <SoundMap peals={@peals} mountain={on_show.mountain}/>
      for bridge in on_show.mountain.bridges {
        <Signpost
          bridge={bridge}
          herd={preview.herd}
          chart={@chart}
          is_for_now={preview.is_undecided}
        />
      }
      <Cattle herd={preview.herd} mountain={on_show.mountain}/>
      <Forecast stages={preview.stages} mountain={on_show.mountain}/>
    </svg>
  </div>
}

view Scenery() {
  <Backdrop/>
  <Terrain chart={@chart}/>
  <Plants chart={@chart}/>
  for farm in Farm.all if @chart.mountain.has_barn(farm) {
    <Barn farm={farm} herd={@chart.herd} mountain={@chart.mountain}/>
  }
}
