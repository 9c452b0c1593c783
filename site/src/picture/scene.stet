import ../play
import ./backdrop { Backdrop, Plants }
import ../rules/mountain { Farm }
import ../rules/walk { peals_of }
import ./barn { Barn }
import ./cattle { Cattle }
import ./forecast { Forecast }
import ./hearing { Earshot, SoundMap }
import ./layout { frame }
import ./signpost { Signpost }
import ./terrain { Terrain }

live chart = play.current.chart
live peals = peals_of(play.shown, play.mountain)

// What moves has a layer of its own, so that the scenery isn't painted again for each frame.
pub view Scene() {
  <div class="scene" key={play.current.level.id}>
    <svg viewBox={frame} aria-hidden="true"><Scenery/></svg>
    <svg class="moving" viewBox={frame} role="img" aria-label="The herd on the mountain">
      if @peals.first_where(it => it.bell == play.sounded) is some(peal) {
        <Earshot peal={peal} mountain={play.mountain}/>
      }
      <SoundMap peals={@peals} mountain={play.mountain}/>
      for bridge in play.mountain.bridges {
        <Signpost bridge={bridge} herd={play.shown} chart={@chart} is_for_now={play.is_undecided}/>
      }
      <Cattle herd={play.shown} mountain={play.mountain}/>
      <Forecast stages={play.forecast} mountain={play.mountain}/>
    </svg>
  </div>
}

view Scenery() {
  <Backdrop/>
  <Terrain chart={@chart}/>
  <Plants chart={@chart}/>
  for farm in Farm.all if @chart.mountain.has_barn(farm) {
    <Barn farm={farm} herd={@chart.herd} mountain={@chart.mountain}/>
  }
}
