@import "stet/look";

@palette { color: #ffd479; gray: warm }

:root {
  --font-heading: "Iowan Old Style", "Palatino Linotype", Palatino, Georgia, serif;
  --radius: 12px;
  --earth: #100d12;
  --cream: #f7eedb;
  --faded: #b9b2ae;
  --gold: #ffd479;
  --water: #7fd4ff;
  --silver: #d8efff;
  --moss: #86e8a0;
}

body { background: var(--earth); color: var(--cream) }

.stage { display: block; width: 100%; height: 100dvh }
