@import "stet/look";
@palette { color: #e9a13b; gray: warm }

html, body { margin: 0; height: 100%; overflow: hidden; }

.bakery { position: fixed; inset: 0; display: flex; flex-direction: column; }

.stage { position: relative; flex: 1; min-height: 0; overflow: hidden; background: #171a28; }
.stage canvas { position: absolute; inset: 0; width: 100%; height: 100%; touch-action: none; }
.no-gpu { position: absolute; inset: 40% 1rem auto; text-align: center; }
