// What the signposts say, at a size that can be read where the map is small.
import ../on_show
import ../preview
import ../rules/walk { queue_for }
import ../words { bridge_name }

pub view Queues() {
  <div class="queues">
    for bridge in on_show.mountain.bridges { <Queue bridge={bridge}/> }
  </div>
}

view Queue(bridge: Size) {
  name = bridge_name(on_show.mountain, bridge)
  queue = queue_for(preview.herd, on_show.mountain, bridge)

  <div class="queue" role="group" aria-label={name}>
    <p>
      <b>{name}</b>if preview.is_undecided { ", " <em>"only for now"</em> }
    </p>
    <div class="line">
      if queue.is_empty() {
        <i>"no one waiting"</i>
      } else {
        "Lowest first"
        <ol>
          for cow in queue {
            <li class="farm-{preview.herd.farms[cow].name}"><span>"{cow + 1}"</span></li>
          }
        </ol>
      }
    </div>
  </div>
}
