@import "stet/look";
@import "./styles/page.css";
@import "./styles/stage.css";
@import "./styles/kitchen.css";
@import "./styles/sponge.css";
@import "./styles/panel.css";
@import "./styles/in_view.css";
@import "./styles/verdict.css";
@import "./styles/fridge.css";
@import "./styles/day.css";
@import "./styles/dialogs.css";

@palette { color: #1f6f78 }
