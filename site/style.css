@import "stet/look";
@import "./styles/frame.css";
@import "./styles/board.css";
@import "./styles/counts.css";
@import "./styles/setup.css";
@import "./styles/paper.css";

@palette { color: #6b2d5c; gray: warm }
