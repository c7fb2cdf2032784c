@import "stet/look";

@palette { color: #ffd479; gray: warm }

:root {
  --font-heading: "Iowan Old Style", "Palatino Linotype", Palatino, Georgia, serif;
  --radius: 12px;
  --earth: #100d12;
  --cream: #f7eedb;
  --faded: #b9b2ae;
  --gold: #ffd479;
  --water: #7fd4ff;
  --silver: #d8efff;
  --moss: #86e8a0;
}

body, main { background: var(--earth); color: var(--cream) }

.play { display: grid; grid-template: minmax(0, 1fr) auto / minmax(0, 1fr); height: 100dvh; user-select: none }
.window { position: relative; overflow: hidden }
.stage { position: absolute; width: 100%; height: 100%; cursor: pointer; touch-action: manipulation }
