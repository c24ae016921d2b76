@import "stet/look";
@palette { color: #e0b060; gray: cool }

html, body { margin: 0; background: #0a0d19; }
main { position: relative; display: grid; place-items: center; min-height: 100dvh; color: #dfe4f5; background: none; }
canvas { position: absolute; inset: 0; width: 100%; height: 100%; }
main > .alert { position: relative; }
