@import "stet/look";
@palette { color: #c9a45c; gray: warm }

:root {
  --font-sans: "Iowan Old Style", "Palatino Linotype", Palatino, Georgia, serif;
  --radius: 4px;
}

html, body { margin: 0; height: 100%; }

/* A file can be dropped anywhere on the page. */
.drop-zone { height: 100%; }
.drop-zone.dropping .note { outline: 3px dashed #e6cf96; outline-offset: 3px; }

main {
  display: flex;
  flex-direction: column;
  gap: 8px;
  height: 100%;
  min-height: 420px;
  padding: 10px;
  background: radial-gradient(ellipse at 50% 35%, #22352e, #0e1714);
}

/* The note keeps its shape, and is as large as the desk allows. layout.stet has the same sizes. */
.desk { flex: 1; display: grid; place-items: center; container-type: size; }

.note {
  --across: 1800;
  --down: 1060;
  --left: -420;
  --top: -50;
  --unit: min(100cqw / var(--across), 100cqh / var(--down));
  position: relative;
  width: calc(var(--across) * var(--unit));
  height: calc(var(--down) * var(--unit));
  box-shadow: 0 4px 24px #000a;
}

@container (aspect-ratio < 0.95) {
  .note { --across: 960; --down: 1500; --left: 0; --top: -170; }
}

canvas { display: block; width: 100%; height: 100%; touch-action: none; cursor: crosshair; }
.note .alert { position: absolute; inset: 40% 10% auto; }

.hint { margin: 0; text-align: center; font-style: italic; color: #d9cba6; }
.hint.refusal { font-style: normal; font-weight: 700; color: #ff9d7a; }

.controls { display: flex; flex-wrap: wrap; justify-content: center; align-items: center; gap: 6px 8px; }
.controls label { display: flex; align-items: center; gap: 8px; margin: 0; white-space: nowrap; }
.controls input[type=range] { width: 72px; }
.controls select { width: auto; }
.controls button { padding-inline: 6px; }
.tools [aria-pressed=true] { background: #e6cf96; color: #1a2420; }

@media (max-width: 700px) {
  .controls { column-gap: 6px; }
  .controls select { width: 108px; text-overflow: ellipsis; }
  .controls > button { padding-inline: 4px; }
  .tools { width: 100%; }
  .tools button { flex: 1; flex-direction: column; gap: 0; height: auto; padding: 4px 0; font-size: 12px; }
}

/* The lettering fades away round the lamp, whose rays are 48 units long. */
.lettering {
  position: absolute;
  inset: 0;
  pointer-events: none;
  mask-image: radial-gradient(
    circle at calc((var(--lamp-x) - var(--left)) * var(--unit)) calc((var(--lamp-y) - var(--top)) * var(--unit)),
    transparent calc(48 * var(--unit)),
    black calc(64 * var(--unit))
  );
}

/* The lettering on the note, which is placed in the note's own units. */
.lettering > * {
  position: absolute;
  left: calc(var(--x) * var(--unit));
  top: calc(var(--y) * var(--unit));
  width: calc(var(--width, 400) * var(--unit));
  margin: 0;
  translate: -50% -50%;
  font-family: var(--font-sans);
  font-size: calc(var(--size) * var(--unit));
  line-height: 1.15;
  text-align: center;
  color: #1f4a3c;
  text-shadow: 0 0 0.2em #faf4e0, 0 0 0.2em #faf4e0, 0 0 0.4em #faf4e0;
  user-select: none;
}

.note h1 { --x: 285; --y: 195; --size: 52; font-weight: 700; letter-spacing: 0.02em; text-transform: uppercase; }
.note h1 small { display: block; font: italic 0.7em var(--font-sans); color: inherit; text-transform: none; }
.note h1 span { display: block; font-size: 1.4em; letter-spacing: 0.14em; }
.promise { --x: 285; --y: 855; --size: 33; --width: 340; font-style: italic; }
.note .serial { --x: 1515; --y: 150; --size: 42; font-family: "Courier New", monospace; font-weight: 700; color: #a8352a; }
.stage { --x: 1515; --y: 228; --size: 33; --width: 380; font-style: italic; }
.ledger { --x: 1515; --y: 855; --size: 29; display: flex; justify-content: center; font-style: italic; }
.ledger span { flex: 1; }
.ledger b { display: block; font-size: 2.3em; font-style: normal; font-variant-numeric: lining-nums tabular-nums; }

@container (aspect-ratio < 0.95) {
  .note h1 { --x: 480; --y: 104; --size: 50; --width: 860; }
  .note h1 small, .note h1 span { display: inline; font-size: 1em; letter-spacing: inherit; }
  .promise { display: none; }
  .note .serial { --x: 480; --y: 1372; --size: 28; }
  .stage { --x: 480; --y: 1412; --width: 800; }
  .ledger { --x: 480; --y: 1256; --width: 220; flex-direction: column; }
  .ledger b { font-size: 1.7em; }
}
