.faces-left { --facing: -1; }
.outdoors { scale: var(--facing, 1) 1; }

.home .outdoors,
.cow:not(.home) .indoors {
  visibility: hidden;
  opacity: 0;
}

.swing { scale: 1.15; }
