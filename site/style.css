@import "stet/look";

/* The page is always dark, like the room that an optical bench stands in. */
@palette { color: #ffc247; gray: cool }

:root {
  --radius: 10px;
  --font-size: 15px;
  --font-heading: "Iowan Old Style", "Palatino Linotype", Palatino, Georgia, serif;
  --night: #070a14;
  --breadboard: radial-gradient(#ffffff12 1px, transparent 1.5px) center / 22px 22px, var(--night);
}

/* Whatever belongs to a side takes its color from --side. */
.side-glow { --side: #ffc247 }
.side-shade { --side: #a99bff }

.flow > section { border-top: 1px solid var(--border) }
dialog { overflow-wrap: anywhere }

/* A toast may list any number of long names. */
[data-kind] { align-items: safe center; max-height: 50dvh; overflow: hidden auto; overflow-wrap: anywhere }

.account-links { flex-wrap: nowrap }
.account-links a { text-decoration: none }

/* Until it moves to the bottom, the nav shares a row with the brand and the account's links. */
@media (48rem < width < 66rem) {
  .shell > header { column-gap: 0.75rem }
  .shell > header nav a { padding-inline: 0.4rem }
  .shell > header nav svg, .account-links .wide-only { display: none }
}

.person { display: inline-flex; align-items: center; gap: 0.6rem }

/* Text in a table that someone chose, such as a name. It wraps at --room, so that it can't push the
   other columns out of view. One letter and its marks can be any width, and are cut off. */
.fitted { display: block; width: max-content; max-width: var(--room); overflow: hidden; overflow-wrap: anywhere; white-space: normal }

.narrow-screen { width: 100%; max-width: 28rem; margin-inline: auto; overflow-wrap: anywhere }

.sign-in { width: 100%; max-width: 24rem; margin-inline: auto }
.signed-out { visibility: hidden }
.sign-in-again { width: 26rem; border: 0; background: none; box-shadow: none }
.sign-in-again[open] { display: grid; gap: 1rem }
.sign-in-again > .row { order: -1 }
.sign-in-again::backdrop { background: var(--background) }
fieldset[name=code] { display: contents }
