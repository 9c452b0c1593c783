import ../rules/chart { Chart }
import ./backdrop { Backdrop, Plants }
import ./layout { height, width }
import ./terrain { Terrain }

pub view Scene(chart: Chart) {
  <div class="scene">
    <svg viewBox="0 0 {width} {height}" aria-hidden="true">
      <Backdrop/>
      <Terrain chart={chart}/>
      <Plants chart={chart}/>
    </svg>
  </div>
}
