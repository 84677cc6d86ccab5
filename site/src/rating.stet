import icons { Icon }

pub view Stars(count: Int) {
  <span class="stars" role="img" aria-label="{count} of 3 stars">
    for star in 1..=3 {
      <span class.earned={star <= count}><Icon name={icons.star}/></span>
    }
  </span>
}

pub view Rosettes(count: Int) {
  <span class="rosettes" role="img" aria-label="{count} of 3 rosettes">
    for rosette in 1..=3 {
      <span class.earned={rosette <= count}><Icon name={icons.award}/></span>
    }
  </span>
}
