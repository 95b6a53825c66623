@import "stet/look";
@import "./styles/frame.css";
@import "./styles/board.css";

@palette { color: #6b2d5c; gray: warm }
