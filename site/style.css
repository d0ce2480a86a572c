@import "stet/look";
@import "./styles/frame.css";
@import "./styles/floor.css";
@import "./styles/play.css";
@import "./styles/tower.css";
@import "./styles/replay.css";
@import "./styles/summary.css";
@import "./styles/drills.css";
@import "./styles/title.css";
@import "./styles/contrast.css";

@palette { color: #ffc531; gray: cool }
