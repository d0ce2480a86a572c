"""Measures how far the keys and the floor have moved."""

MARK_PLACES = """() => {
  const edges = () => [...document.querySelectorAll(".floor, .keypad button")].filter(it => it.checkVisibility())
    .map(it => it.getBoundingClientRect()).flatMap(box => [box.left, box.top, box.right, box.bottom])
  const before = edges()
  window.distance_moved = () => {
    const now = edges()
    if (now.length == 0 || now.length != before.length) throw new Error("a key or the floor has come or gone")
    return Math.max(...now.map((edge, i) => Math.abs(edge - before[i])))
  }
}"""


def mark_places(tab):
    """Notes where they are. Code in the page can then call `distance_moved` too."""
    tab.run(MARK_PLACES)


def distance_moved(tab):
    """How far any edge of a key or the floor now is from its mark, in pixels."""
    return tab.run("distance_moved")
