@import "stet/look";
@palette { color: #f0c070; gray: cool }

html, body { margin: 0; height: 100%; overflow: hidden; background: #0f1a22; }
canvas { position: fixed; inset: 0; width: 100%; height: 100%; touch-action: none; }
.no-gpu { position: fixed; inset: 40% 1rem auto; text-align: center; }
