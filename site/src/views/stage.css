.stage { position: relative; aspect-ratio: 8 / 5; overflow: hidden; border-radius: 14px; background: #2c3d22 }

canvas { position: absolute; inset: 0; width: 100%; height: 100% }
