// The summary's button that copies a score and a link to the same shift.
import browser
import ../rules/shift { Shift }
import ../workarounds/view_toast { view_toast }

pub view ChallengeButton(shift: Shift, is_repeat: Bool) {
  live notice = view_toast()

  fn challenge() {
    @notice.hide()
    link = "{window.location.origin}{window.location.pathname}?shift={shift.number}"
    scenes = if is_repeat { "a repeat of these nine scenes" } else { "these nine scenes" }
    if await Clipboard.write("I scored {shift.series.score().with_commas()} on {scenes}: {link}") {
      @notice.show("Copied your score, with a link to the same nine scenes.", :success, 5s)
    } else {
      @notice.show("This browser wouldn't copy the link. It's {link}", :info, none)
    }
  }

  <button on.click={await challenge()}>"Challenge a friend"</button>
}
