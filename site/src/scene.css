.scene {
  position: relative;
  display: grid;
  grid-template: minmax(0, 1fr) / repeat(4, minmax(0, 1fr));
  width: 100%;
  aspect-ratio: 1200 / 280;
  min-height: 14rem;
  overflow: hidden;
  border-radius: var(--radius);
  background: linear-gradient(#1b2a4a, #4a5f86 30%, #a8909a 52%, #d9a988 63%, transparent 63%);
  outline: none;
}

.glow, .hills, .soil { position: absolute; inset: 0 }
.glow { background: linear-gradient(#3d1f45, #a8443c 26%, #f08f3c 48%, #ffd57a 63%, transparent 63%); transition: opacity 0.7s }
.hills { width: 100%; height: 100%; fill: #252b4a55 }

/* The soil starts at scenery.stet's `ground`. */
.soil { top: calc(100% * 175 / 280); background: linear-gradient(#33452a 4px, #3a281d 5px, #2b1d16 45%, #1d1410) }

.caption { position: absolute; top: 0.5rem; left: 1rem; color: #fff6e4; text-shadow: 0 1px 6px #0009 }
.caption p { margin: 0; font-size: 0.9rem }
#year { font: clamp(1.8rem, 4vw, 3rem) / 1.05 var(--font-heading); font-variant-numeric: lining-nums tabular-nums }
button { position: absolute; top: 0.7rem; right: 0.7rem; background: #14120fcc }
