@import "stet/look";

@palette { color: #3f7a45; gray: warm }

.board { position: relative; aspect-ratio: 3 / 2; max-width: 960px; }
.board canvas { position: absolute; inset: 0; width: 100%; height: 100%; }
