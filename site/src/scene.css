.scene { position: relative; overflow: hidden; border-radius: var(--radius); background: #1d1410; outline: none }

.picture {
  position: relative;
  display: grid;
  grid-template: minmax(0, 1fr) / repeat(4, minmax(0, 1fr));
  width: 100%;
  aspect-ratio: 1200 / 280;
  min-height: 11rem;
  overflow: hidden;
  forced-color-adjust: none; /* A high-contrast theme would take away the sky and the soil. */
  background: linear-gradient(#1b2a4a, #4a5f86 30%, #a8909a 52%, #d9a988 63%, transparent 63%);
}

.glow, .hills, .soil { position: absolute; inset: 0 }
.glow { background: linear-gradient(#3d1f45, #a8443c 26%, #f08f3c 48%, #ffd57a 63%, transparent 63%); transition: opacity 0.7s }
.hills { width: 100%; height: 100%; fill: #252b4a55 }

/* The soil starts at scenery.stet's `ground`. */
.soil { top: calc(100% * 175 / 280); background: linear-gradient(#33452a 4px, #3a281d 5px, #2b1d16 45%, #1d1410) }

p { position: absolute; left: 0.9rem; margin: 0; color: #fff6e4 }
#report { top: 3.7rem; font-size: 0.875rem }
#report span { display: block; width: fit-content; margin-bottom: 2px; padding: 0.1rem 0.55rem; border-radius: 6px; background: #1a1226d0 }
.result { font-weight: 600 }
#year { top: 0.4rem; text-shadow: 0 0 8px #1a1226, 0 0 3px #1a1226; font: clamp(1.8rem, 4vw, 3rem) / 1.05 var(--font-heading); font-variant-numeric: lining-nums tabular-nums }
button { position: absolute; top: 0.7rem; right: 0.7rem; background: #14120fcc }

/* A small picture has no room for the report. It goes below, in enough space for the longest, so
   that the buttons don't move while years play. */
@media (width < 900px) {
  #report { position: static; display: grid; align-content: center; min-height: calc(2lh + 0.5rem); padding-inline: 0.6rem; font-size: 0.7rem; line-height: 1.3 }
  #report span { margin: 0; padding: 0; background: none }
}

@media (width < 640px) { #report { min-height: calc(4lh + 0.5rem) } }
