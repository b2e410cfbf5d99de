// Adding obstacles, and taking them away.
import icons { Icon }
import ../drill
import ../rules/obstacles { Kind }
import ../rules/placing

pub view ObstacleEditor() {
  live standing = drill.current.layout.obstacles

  <div class="row">
    for kind in Kind.all {
      <button on.click={drill.change(it => placing.add_obstacle(edit it.layout, kind))}>
        <Icon name={icons.plus}/>"Add a {kind.label}"
      </button>
    }
  </div>
  if @standing.is_empty() {
    <p class="empty">"The ground is clear. Add something to throw over."</p>
  }
  <ul class="list" id="obstacles" tabindex="-1">
    for i, obstacle in @standing key i {
      <li>
        <div>
          "A {obstacle.kind.label}"
          <small>"{F64(obstacle.kind.height) / 100.0} m tall, at the {obstacle.at} m mark"</small>
        </div>
        <button
          class="ghost small"
          aria-label="Remove obstacle {i + 1}"
          data-one-press=""
          on.click={drill.change(it => { _ = it.layout.obstacles.remove(i) })}
        >
          "Remove"
        </button>
      </li>
    }
  </ul>
}
