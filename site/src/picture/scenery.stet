// The sky, the airfield behind the training ground, and the signs of the wind.
import ../rules/obstacles { ground_length }
import ../rules/scene { Wind }
import ./frame { at_mark }

pub view Scenery(wind: Wind) {
  <g aria-hidden="true">
    <linearGradient id="sky" x1="0" y1="0" x2="0" y2="1">
      <stop class="zenith" offset="0"/>
      <stop class="horizon" offset="1"/>
    </linearGradient>
    <rect class="sky" x={frame.left} y={frame.top} width={frame.width} height={-frame.top}/>
    <path class="hills" d="M-110 0V-52Q30-104 190-62T500-58T860-66T1310-44V0Z"/>
    <path
      class="terminal"
      d="M930 0V-24Q1010-44 1090-24H1128L1132-84L1122-92L1119-108H1139V-122H1141V-108H1161L1158-92L1148-84L1152-18H1240V0Z"
    />
    for meters in [10, 20, 30] {
      <path class="level" d="M{frame.left + 56.0} {-at_mark(meters)}h{frame.width}"/>
      <text class="height" x={frame.left + 12.0} y={4.0 - at_mark(meters)}>"{meters} m"</text>
    }
    if wind != 0 { <Breeze wind={wind}/> }
    <Windsock wind={wind}/>
    <rect class="apron" x={frame.left} y="0" width={frame.width} height={frame.height + frame.top}/>
    for meters in 0..=ground_length by 10 {
      <path class="tick" d="M{at_mark(meters)} 46v8"/>
      <text class="mark" x={at_mark(meters)} y="41">"{meters} m"</text>
    }
  </g>
}

view Breeze(wind: Wind) {
  <g class="breeze" class.leftward={wind < 0}>
    for row in 0..7 {
      <path
        d="M{frame.left - F64(row * 277 % 640)} {-345 + row * 43}h2100"
        stroke-dasharray="{20 + wind.abs() * 3} {620 - wind.abs() * 3}"
        style.animation-duration="{80.0 / F64(wind.abs())}s"
      />
    }
  </g>
}

// An airfield's sock stands straight out at 15 knots.
view Windsock(wind: Wind) {
  droop = 84 - min(wind.abs(), 15) * 84 / 15

  <g class="windsock" transform="translate(1222 -72) scale({if wind < 0 { -1 } else { 1 }} 1)">
    <path class="pole" d="M0-4V54"/>
    <g transform="rotate({droop})">
      <path fill="#f47b35" d="M2-8L52-3V3L2 8Z"/>
      <path fill="#fff" d="M12-7L22-6V6L12 7ZM32-5L42-4V4L32 5Z"/>
    </g>
  </g>
}
