import ../rules/progress { most_flowers }

// A rating, as a row of flowers of which `count` are in bloom.
pub view Edelweiss(count: Int) {
  <span class="edelweiss" role="img" aria-label="{count} of {most_flowers} edelweiss">
    for flower in 0..most_flowers {
      <svg viewBox="-20 -20 40 40" class.earned={flower < count}>
        <circle class="ground" r="19.5"/>
        for petal in 0..9 {
          <path d="M0,0 Q-6,-9 0,-17 Q6,-9 0,0Z" transform="rotate({petal * 40})"/>
        }
        <path class="heart" d="M0,-3 h0 M3,0 h0 M0,3 h0 M-3,0 h0"/>
      </svg>
    }
  </span>
}
