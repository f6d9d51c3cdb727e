// The countryside behind the rabbits. Its colors follow the season, and are in scenery.css.

pub type Season = winter | spring | summer | autumn

// January is 0.
pub table season_of(month_of_year: Int) -> Season {
  2..=4  => :spring
  5..=7  => :summer
  8..=10 => :autumn
  else   => :winter
}

pub view Scenery(season: Season, width: F64) {
  <g class="scenery {season.name}">
    <rect class="sky" x="-2000" y="-1000" width="4000" height="1200"/>
    <circle class="sun" cx={width * 0.08} cy="52" r="26"/>
    <Cloud x={width * -0.14} y={48.0}/>
    <Cloud x={width * 0.17} y={26.0}/>
    <Cloud x={-560.0} y={60.0}/>
    <path
      class="far-hills"
      d="M-2000 120H-900Q-700 60-480 118T-60 116T330 112T900 120H2000V200H-2000Z"
    />
    <g transform="translate({width / 2.0 - 150.0} 152)"><Fairground/></g>
    <path class="grass" d="M-2000 150H-700Q-350 136 0 150T700 150H2000V1500H-2000Z"/>
    <Tree x={width * -0.2}/>
    <Tree x={-530.0}/>
    <Tree x={540.0}/>
    <path class="rails" d="M-2000 161H2000M-2000 170H2000"/>
    <path class="posts" d="M-2000 166H2000"/>
    <Flowers/>
  </g>
}

view Cloud(x: F64, y: F64) {
  <path
    class="cloud"
    d="M{x} {y}h74a13 13 0 0 0-4-25a21 21 0 0 0-39-7a16 16 0 0 0-25 10a11 11 0 0 0-6 22Z"
    transform="translate(0 22)"
  />
}

view Tree(x: F64) {
  <g transform="translate({x} 156)">
    <path class="trunk" d="M0 0V-52M0-24l-16-20M0-32l15-18"/>
    <g class="leaves">
      <circle cx="-21" cy="-50" r="19"/>
      <circle cx="21" cy="-52" r="20"/>
      <circle cy="-67" r="24"/>
    </g>
  </g>
}

view Fairground() {
  <g transform="translate(78 -68)">
    <path class="frame" d="M-24 70L0 0L24 70"/>
    <circle class="frame" r="48"/>
    for i in 0..8 {
      angle = F64(i) * 0.7854 + 0.39
      (x, y) = (48.0 * angle.cos(), 48.0 * angle.sin())
      <path class="frame spoke" d="M0 0L{x} {y}"/>
      <path
        class={if i % 2 == 0 { "red" } else { "gold" }}
        d="M{x - 8.0} {y}h16v4a8 8 0 0 1-16 0Z"
      />
    }
  </g>
  <path class="frame" d="M-8-72v-20"/>
  <path class="gold" d="M-7-93l20 6l-20 6Z"/>
  <path class="canvas" d="M-56 4V-36h-6Q-24-50-8-74Q8-50 46-36h-6V4Z"/>
  <path class="red" d="M-8-74Q-22-48-44-36h15ZM-8-74L-16-36H0ZM-8-74Q6-48 28-36H13Z"/>
  <path class="red" d="M-56-34h11V4h-11ZM-34-34h11V4h-11ZM7-34h11V4H7ZM29-34h11V4H29Z"/>
  <path class="door" d="M-20 4L-8-30L4 4Z"/>
}

view Flowers() {
  <pattern id="flowers" width="230" height="150" patternUnits="userSpaceOnUse">
    <path
      class="tufts"
      d="M30 50l-3-7m3 7v-9m0 9l4-7M150 118l-3-7m3 7v-9m0 9l4-7M190 30l-3-7m3 7l3-8"
    />
    <path class="petals" d="M92 22h0M99 27h0M60 112h0M204 84h0M211 79h0M128 66h0"/>
  </pattern>
  <rect fill="url(#flowers)" x="-2000" y="186" width="4000" height="1000"/>
}

pub view Bunting() {
  <g class="bunting">
    for swag in -3..3 {
      <g transform="translate({swag * 300} 6)">
        <path class="frame spoke" d="M0 0Q150 70 300 0"/>
        for i in 0..10 {
          // This is the point on the string, which is a parabola.
          along = (F64(i) + 0.5) / 10.0
          (x, y) = (300.0 * along, 140.0 * along * (1.0 - along))
          <path
            class="pennant"
            d="M-11 0h22L0 24Z"
            transform="translate({x} {y}) rotate({25.0 - 50.0 * along})"
          />
        }
      </g>
    }
  </g>
}
