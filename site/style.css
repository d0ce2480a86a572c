@import "stet/look";
@import "./styles/frame.css";
@import "./styles/floor.css";
@import "./styles/play.css";

@palette { color: #ffc531; gray: cool }
