@import "stet/look";

@palette { color: #17707a; gray: warm }

:root {
  --font-heading: "Rockwell", "Roboto Slab", "Bookman Old Style", Georgia, serif;
  --radius: 10px;
  --slot: color-mix(in srgb, var(--muted-foreground) 35%, transparent);

  /* The toy is painted, so it keeps these colors in dark mode. */
  --ink: #2b2438;
  --tight: #ffc325;
  --stopped: #e8332c;
  --picked: #ff33cc;
  --deep-strip: #1d7f8c;
  --pale-strip: #8fd6d2;
}

/* Each leash has its own colors, none of which could be taken for the highlight. */
.paint-frank { --deep-strip: #3f6fd1; --pale-strip: #b5ccf7 }
.paint-fifi { --deep-strip: #a055c2; --pale-strip: #e6c8f3 }
.paint-bean { --deep-strip: #3f8f4a; --pale-strip: #c2e5ae }

.toy {
  display: grid;
  grid-template:
    "scene title" auto
    "scene workbench" minmax(0, 1fr)
    "controls workbench" auto
    "stunts workbench" auto / minmax(0, 1fr) 350px;
  gap: 12px 20px;
  height: 100dvh;
  min-height: 600px;
  padding: 14px;
}

.toy > header { grid-area: title }
.toy > header h1 { margin: 0; font-size: 1.55rem; line-height: 1.15 }
.toy > header p { margin: 4px 0 0; color: var(--muted-foreground) }
@media (hover: none) { .keys { display: none } }

/* The toy can be anywhere on the stage, so the plaque is under it and the toasts are beside it. */
.scene { grid-area: scene; display: grid; grid-template: minmax(0, 1fr) auto / minmax(0, 1fr); overflow: hidden; border-radius: 14px }
#stage { contain: size; width: 100%; height: 100%; touch-action: none; user-select: none }

.toasts { --toasts-inset: 14px 14px auto auto }

/* On a narrow screen the scene stays in view while the workbench scrolls under it. */
@media (max-width: 860px) {
  .toy { display: flex; flex-direction: column; height: auto; padding: 12px }
  .scene { position: sticky; top: 0; z-index: 1; height: 52svh; margin: 0 -12px; border-radius: 0 }
  .toasts { --toasts-inset: auto 12px 12px auto }
  :root { scroll-padding-top: 54svh }
}

/* A phone on its side has no height to share, so there the rest scrolls beside the scene. */
@media (min-width: 660px) and (max-width: 860px) and (max-height: 480px) {
  .toy { --scene-width: calc(100% - 374px); padding-left: calc(var(--scene-width) + 12px) }
  .scene { position: fixed; inset: 0 auto 48px 0; width: var(--scene-width); height: auto; margin: 0 }
  :root { scroll-padding-top: 0 }
}
