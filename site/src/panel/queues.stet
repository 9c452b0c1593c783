// What the signposts say, at a size that can be read where the map is small.
import ../play
import ../rules/walk { queue_for }
import ../words { bridge_name }

pub view Queues() {
  <div class="queues">
    for bridge in play.mountain.bridges { <Queue bridge={bridge}/> }
  </div>
}

view Queue(bridge: Size) {
  name = bridge_name(play.mountain, bridge)
  queue = queue_for(play.shown, play.mountain, bridge)

  <div class="queue" role="group" aria-label={name}>
    <p>
      <b>{name}</b>if play.is_undecided { ", " <em>"only for now"</em> }
    </p>
    <div class="line">
      if queue.is_empty() {
        <i>"no one waiting"</i>
      } else {
        "Lowest first"
        <ol>
          for cow in queue {
            <li class="farm-{play.shown.farms[cow].name}"><span>"{cow + 1}"</span></li>
          }
        </ol>
      }
    </div>
  </div>
}
