// A toast that goes when its view does, or when it's hidden or replaced.
//
// Stet's toasts can't be dismissed from code, but one that has a button goes when its caller stops.
// So this one has a blank button, which view_toast.css hides, along with the key that leads to it.
import widgets/toasts

data Toast { text: Text, kind: toasts.Kind, duration: Duration? }

pub helper view_toast() {
  var toast: Toast? = none

  // With no duration, it stays until it's closed.
  pub fn show(text: Str, kind: toasts.Kind, duration: Duration?) {
    @toast = Toast { text, kind, duration }
  }

  pub fn hide() { @toast = none }

  task keep_up {
    restart on @toast

    shown = @toast else return
    _ = await toasts.show_with_button(
      shown.text,
      "",
      kind: shown.kind,
      duration: shown.duration else 0s,
    )
  }
}

// The page draws its toasts through this, since a style sheet comes only with a view of its file.
pub view ToastList() {
  <toasts.ToastList/>
}
