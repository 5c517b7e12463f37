.brush { position: absolute; inset: 0; cursor: crosshair; touch-action: pan-y; user-select: none; outline: none }

.band {
  position: absolute; top: 0; bottom: 0; pointer-events: none;
  border-inline: 1px solid light-dark(#c79a00, #b39434);
  background: light-dark(#ffd43b2e, #ffd43b1a);
}
