@import "stet/look";

@palette { color: #17707a; gray: warm }

:root {
  --font-heading: "Rockwell", "Roboto Slab", "Bookman Old Style", Georgia, serif;
  --radius: 10px;

  /* The toy is painted, so it keeps these colors in dark mode. */
  --ink: #2b2438;
  --tight: #ffc325;
  --stopped: #e8332c;
  --deep-strip: #1d7f8c;
  --pale-strip: #8fd6d2;
}

.toy { display: grid; height: 100dvh }
.theater { display: grid; grid-template-rows: auto minmax(0, 1fr) auto; min-width: 0 }
.scene { position: relative }
#stage { position: absolute; inset: 0; width: 100%; height: 100% }
