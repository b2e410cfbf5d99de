// The things that stand on the training ground.
import ../rules/geometry { Block, Disc }
import ../rules/obstacles { Kind, Mark, Obstacle }
import ../rules/scene { Aim, Scene, pan_radius }
import ../rules/units { Degrees }
import ./frame { at_mark }

pub view FireTruck(scene: Scene, tilt: Degrees, is_crowded: Bool) {
  nozzle = -F64(scene.truck.nozzle_height) * 10.0

  <g
    class="truck"
    class.crowded={is_crowded}
    transform="translate({at_mark(scene.layout.truck_at)} 0) scale({scene.layout.facing()} 1)"
  >
    <rect class="grip" x="-104" y="-56" width="108" height="76" rx="8"/>
    <path class="boom" d="M-30-32L-8 {nozzle}H0"/>
    <path class="nozzle" d="M-11 0H1" transform="translate(0 {nozzle}) rotate({-F64(tilt)})"/>
    <path class="body" d="M-100-13V-30L-96-34H-11L0-18L-5-8H-93Z"/>
    <path fill="#d9382c" d="M-100-18H0L-1.5-15H-100ZM-42-38h7v4h-7Z"/>
    <path fill="#1f3447" d="M-21-31H-12L-5-21H-21ZM-32-31h9v10h-9Z"/>
    <path fill="#e9edf0" d="M-94-31h17v11h-17ZM-74-31h17v11h-17ZM-54-31h17v11h-17Z"/>
    for x in [-82, -63, -25] {
      <circle class="wheel" cx={x} cy="-8" r="5.5"/>
    }
  </g>
}

pub view Structure(obstacle: Obstacle) {
  (width, height) = (frame.units(obstacle.kind.width), frame.units(obstacle.kind.height))

  <g class="kind-{obstacle.kind.name}">
    <rect
      class="grip"
      x={frame.units(obstacle.left()) - 10.0}
      y={-height - 6.0}
      width={width + 20.0}
      height={height + 26.0}
      rx="8"
    />
    for i, shape in obstacle.shapes() key i {
      match shape {
        :block(block) => <Solid block={block} kind={obstacle.kind}/>
        :disc(disc) => <Hull disc={disc}/>
      }
    }
  </g>
}

view Solid(block: Block, kind: Kind) {
  (left, height) = (frame.units(block.left), frame.units(block.top))

  <rect
    class="solid"
    x={left}
    y={-height}
    width={frame.units(block.right - block.left)}
    height={height}
  />
  match kind {
    :container => for rib in 1..10 { <path class="rib" d="M{left + F64(rib * 6)} -3v-20"/> }
    :fence => for stripe in 1..=3 { <path fill="#fff" d="M{left} {10 - stripe * 20}h6v10h-6Z"/> }
    :tower => for floor in 1..=4 {
      <path class="glass" d="M{left + 9.0} {-floor * 32}h11v16h-11Zm21 0h11v16h-11Z"/>
    }
    else => {}
  }
}

// The nose of the aircraft points at us.
view Hull(disc: Disc) {
  <g transform="translate({frame.units(disc.center.x)} {frame.units(-disc.center.y)}) scale({frame.units(disc.radius) / 30.0})">
    <circle class="hull" r="29.3"/>
    <path fill="#3f6fa8" d="M-28.3 10A30 30 0 0 0 28.3 10Z"/>
    <circle class="nose" cy="9" r="12"/>
    <path
      class="glass"
      d="M-1-15V-8L-11-7L-10-14ZM1-15V-8L11-7L10-14ZM-12-13.5L-13-6.5L-21-4L-18-11ZM12-13.5L13-6.5L21-4L18-11Z"
    />
  </g>
}

pub view FirePan(at: Mark, size: F64) {
  radius = frame.units(pan_radius)

  <g transform="translate({at_mark(at)} 0)">
    <rect class="grip" x="-26" y="-56" width="52" height="62" rx="8"/>
    if size > 0.0 { <Flames size={size}/> }
    <rect fill="#66707d" x={-radius} y="-3" width={radius * 2.0} height="4" rx="1"/>
  </g>
}

view Flames(size: F64) {
  <g class="flames" transform="scale({0.25 + 0.75 * size})">
    <path
      class="flame"
      fill="#f2592a"
      d="M-18-3C-24-16-14-21-14-33C-9-29-7-26-6-22C-7-34 1-38 1-50C10-40 11-32 9-23C13-25 15-28 15-32C21-21 22-12 18-3Z"
    />
    <path
      class="flame core"
      fill="#ffc93c"
      d="M-11-3C-14-11-8-14-7-19L-3-14C-3-21 0-25 2-30C7-22 14-13 11-3Z"
    />
  </g>
}

pub view Crosshair(aim: Aim, is_unreachable: Bool) {
  <g
    class="crosshair"
    class.missed={is_unreachable}
    transform="translate({frame.units(aim.point().x)} {frame.units(-aim.point().y)})"
  >
    <circle class="grip" r="21"/>
    <circle class="halo" r="10"/>
    <circle class="ring" r="10"/>
    <path class="ring" d="M-16 0h10M16 0h-10M0-16v10M0 16v-10"/>
    if is_unreachable {
      <g class="refusal">
        <path d="M0-18V-58"/>
        <rect x="-58" y="-82" width="116" height="24" rx="12"/>
        <text y="-65">"Unreachable"</text>
      </g>
    }
  </g>
}
