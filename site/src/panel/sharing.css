.sharing { display: flex; gap: 0.5rem; }
.sharing > button { flex: 1; padding-inline: 0.4rem; }

.by-hand { width: 30rem; }
textarea { word-break: break-all; }
