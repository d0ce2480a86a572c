// The replay's panel, which says how the call went and lists the closest pairs.
import ../device
import ../rules/approach { corners }
import ../rules/pair { Pair }
import ../rules/report { Highlight }
import ../rules/round { Round }
import ../rules/scene { Scene }
import ../rules/warehouse { deadline }
import ../words { crossing, meters, pair_name, seconds }
import ./svg { listed }

pub view VerdictText(round: Round, shown: List<Highlight>) {
  ending = round.ending else return
  verdict = round.verdict() else return
  answer = pair_name(round.scene.answer)

  <div id="verdict" class="verdict" class.spotted={verdict == :spotted}>
    match verdict {
      :spotted => {
        <h2>"Spotted! +{round.points().with_commas()}"</h2>
        <p>"You called {answer} with {seconds(deadline - ending.time)} to spare."</p>
      }
      :fooled => {
        called = shown.first_where(found => found.pair == round.call())
          else panic("a call is always shown")
        <h2>"Not those two"</h2>
        <p>"{how_it_missed(called)} It was {answer} that would have met."</p>
      }
      :too_late => {
        <h2>"The brakes got there first"</h2>
        <p>"It was {answer} that would have met."</p>
      }
    }
  </div>
}

fn how_it_missed(found: Highlight) -> Text {
  (names, gap) = (pair_name(found.pair), meters(found.approach.gap()))
  if found.is_cut_short {
    "{names} are {gap} apart, and still closing, when one leaves the floor."
  } else {
    "{names} clear by {gap}."
  }
}

pub view Findings(round: Round, shown: List<Highlight>, focus: Pair, on.choose: Highlight) {
  <ul class="findings" aria-label="The closest pairs">
    for i, found in shown key i {
      <li>
        <button
          class="plain"
          class.collision={found.is_collision}
          aria-pressed={found.pair == focus}
          on.click={on.choose(found)}
        >
          <CloseUp scene={round.scene} found={found}/>
          <span class="names">
            <b>{pair_name(found.pair)}</b>
            if found.is_look_alike { " " <span class="look-alike">"look-alike"</span> }
            if found.pair == round.call() { " " <span class="yours">"your call"</span> }
          </span>
          <span class="by">
            if found.is_collision { "meet" } else { {meters(found.approach.gap())} }
          </span>
          <small>{crossing(found.crossing)}</small>
          if found.is_cut_short {
            <small class="edge">"and still closing when one leaves the floor"</small>
          }
        </button>
      </li>
    }
  </ul>
}

// The two outlines from above, at the moment when they're closest.
view CloseUp(scene: Scene, found: Highlight) {
  middle = found.approach.middle()
  half = 1.7 + found.approach.gap() / 2.0

  <svg
    class="close-up"
    class.upright={device.is_upright}
    viewBox="{middle.x - half} {middle.y - half} {2.0 * half} {2.0 * half}"
    aria-hidden="true"
  >
    for index in [found.pair.low, found.pair.high] {
      <polygon
        class="paint-{index}"
        points={listed(corners(scene.shelves[index], found.approach.time))}
      />
    }
    if not found.is_collision {
      <polyline points={listed([found.approach.from, found.approach.to])}/>
    }
  </svg>
}
