// The grid of the nine kinds of crossing, from which a drill is chosen.
import ../game
import ../rules/crossing { Kind }
import ../saves
import ../words { kind_name }

pub view Drills() {
  <div class="drills">
    <header>
      <h2 tabindex="-1" autofocus>"Drills"</h2>
      <button on.click={game.close_drills()}>"Back"</button>
    </header>
    <p class="hint">
      "Nine scenes of one kind of crossing. Two right calls in a row raise its level, and a mistake lowers it. Misses are from your saved shifts."
    </p>
    <ul class="kinds">
      for i, it in saves.standings key i {
        <li>
          <button
            class="plain"
            class.suggested={it.kind == saves.suggestion}
            on.click={game.start_drill(it.kind)}
          >
            <Sketch kind={it.kind}/>
            <b>{kind_name(it.kind)}</b>
            " "
            <span class="level">"Level {it.level}"</span>
            " "
            <span class="misses">{it.misses.with_noun("miss", "misses")}</span>
            if it.kind == saves.suggestion { " " <span class="advice">"Suggested"</span> }
          </button>
        </li>
      }
    </ul>
  </div>
}

// Two shelves that are bound for one spot, in the middle of the kind's bands. The faster one has
// further to go.
view Sketch(kind: Kind) {
  half_angle = (kind.angle.least + kind.angle.most) / 4
  slow = 32
  fast = slow + (kind.speed.least + kind.speed.most) / 4
  height = F64(fast) * F64(half_angle).to_radians().cos()

  <svg viewBox="-55 {height / 2.0 - 41.0} 130 88" aria-hidden="true">
    for index, (turn, distance) in [(half_angle, slow), (-half_angle, fast)] key index {
      <g class="paint-{index}" transform="rotate({turn})">
        <path class="path" d="M 0 0 V {distance}"/>
        <rect class="outline" x="-6" y={distance - 9} width="12" height="18" rx="1.5"/>
      </g>
    }
    <circle class="core" r="4"/>
  </svg>
}
