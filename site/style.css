@import "stet/look";
@import "./styles/frame.css";
@import "./styles/answers.css";
@import "./styles/charts.css";
@import "./styles/home.css";
@import "./styles/series.css";
@import "./styles/standings.css";
@import "./styles/welcome.css";

/* The build works out the page's colors from this one. */
@palette { color: #0b6aa8 }
