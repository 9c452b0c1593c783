import ../rules/chart { Chart }
import ./backdrop { Backdrop, Plants }
import ../rules/mountain { Farm }
import ./barn { Barn }
import ./cattle { Cattle }
import ./layout { height, width }
import ./terrain { Terrain }

pub view Scene(chart: Chart) {
  <div class="scene">
    <svg viewBox="0 0 {width} {height}" aria-hidden="true">
      <Backdrop/>
      <Terrain chart={chart}/>
      <Plants chart={chart}/>
      for farm in Farm.all if chart.mountain.has_barn(farm) {
        <Barn farm={farm} herd={chart.herd} mountain={chart.mountain}/>
      }
    </svg>
    // What moves has a layer of its own, so that the scenery isn't painted again for each frame.
    <svg
      class="moving"
      viewBox="0 0 {width} {height}"
      role="img"
      aria-label="The herd on the mountain"
    >
      <Cattle herd={chart.herd} mountain={chart.mountain}/>
    </svg>
  </div>
}
