@import "stet/look";

@palette { color: #e8b465; gray: cool }

:root { --font-heading: "Iowan Old Style", "Palatino Linotype", Palatino, Georgia, serif; }

html, body { margin: 0; height: 100%; overflow: hidden; background: #07060d; }
canvas { position: fixed; inset: 0; width: 100%; height: 100%; touch-action: none; }
.no-gpu { position: fixed; top: 45%; left: 50%; translate: -50%; }
