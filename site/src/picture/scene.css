.scene {
  position: relative;
  height: 100%;
  overflow: hidden;
  user-select: none;
  -webkit-tap-highlight-color: transparent;
  touch-action: manipulation;
}

svg {
  position: absolute;
  inset: 0;
  width: 100%;
  height: 100%;
  stroke-linecap: round;
  stroke-linejoin: round;
}

.moving { will-change: transform; }

@media (orientation: portrait) {
  .scene { height: var(--scene-height); }
}
