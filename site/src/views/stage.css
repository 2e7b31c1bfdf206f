.stage { position: relative; aspect-ratio: 8 / 5; overflow: hidden; border-radius: 14px; background: #2c3d22 }

.picture, canvas { position: absolute; inset: 0; width: 100%; height: 100% }

/* This lies on the picture, since a phone has no line to spare. It keeps clear of the message. */
#age {
  position: absolute;
  bottom: 4px;
  left: 8px;
  padding: 0 8px;
  border-radius: 8px;
  background: color-mix(in srgb, var(--night) 85%, transparent);
  font-size: 13px;
  line-height: 20px;
  pointer-events: none;
}

@media (max-width: 640px) {
  #age { inset: 6px auto auto 6px; padding: 0 6px }
}

/* A phone shows just the log and the stack, from edge to edge. That's 846 by 470 of the picture's
   960 by 600 units, from (58, 126). Eight spots only fit across a phone at 44 pixels, so the picture
   is also drawn a fifth taller, which makes them square. */
@media (max-width: 540px) {
  .stage { aspect-ratio: 846 / 564; margin-inline: -10px; overflow: clip; border-radius: 0 }

  .picture {
    left: calc(-100% * 58 / 846);
    top: calc(-100% * 126 / 470);
    width: calc(100% * 960 / 846);
    height: calc(100% * 600 / 470);
  }
}
