@import "stet/look";

@palette { color: #3f6b45; gray: warm }

:root {
  --font-heading: "Iowan Old Style", Palatino, "Palatino Linotype", Georgia, serif;
  --ink: #3b2a1e;
}

.farm-rowan { --farm: #c73a2e; --on-farm: white; --coat: #fffaf0; --patch: #b3602f; }
.farm-gentian { --farm: #2a5fb8; --on-farm: white; --coat: #ffffff; --patch: #33302f; }
.farm-larch { --farm: #f7c62f; --on-farm: var(--ink); --coat: #b9906a; --patch: #7d5a3c; }

.bell-great { --bell: #9150d8; }
.bell-middle { --bell: #0fb0a0; }
.bell-little { --bell: #ff77b0; }

main {
  height: 100dvh;
}
