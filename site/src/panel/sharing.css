.sharing { display: grid; grid-template-columns: 1fr 1fr; gap: 0.5rem; }
.sharing button { padding-inline: 0.4rem; }
.sharing > button:first-child { grid-column: 1 / -1; }

.by-hand { width: 30rem; }
textarea { word-break: break-all; }
