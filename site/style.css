@import "stet/look";

/* The page is always dark, like the room that an optical bench stands in. */
@palette { color: #ffc247; gray: cool }

:root {
  --radius: 10px;
  --font-size: 15px;
  --font-heading: "Iowan Old Style", "Palatino Linotype", Palatino, Georgia, serif;
  --night: #070a14;
  --breadboard: radial-gradient(#ffffff12 1px, transparent 1.5px) center / 22px 22px, var(--night);
}

/* Whatever belongs to a side takes its color from --side. */
.side-glow { --side: #ffc247 }
.side-shade { --side: #a99bff }

.flow > section { border-top: 1px solid var(--border) }
dialog { overflow-wrap: anywhere }

/* A toast may list any number of long names. The widget marks each one with its kind. */
.toasts [data-kind] { align-items: safe center; max-height: 50dvh; overflow: hidden auto; overflow-wrap: anywhere }

.account-links { flex-wrap: nowrap }
.account-links a { text-decoration: none }

/* Until it moves to the bottom, the nav shares a row with the brand and the account's links. */
@media (48rem < width < 66rem) {
  .shell > header { column-gap: 0.75rem }
  .shell > header nav a { padding-inline: 0.4rem }
  .shell > header nav svg, .account-links .wide-only { display: none }
}

.person { display: inline-flex; align-items: center; gap: 0.6rem }

/* Text that someone chose, such as a name, can be any length. It goes in one of these two. */

/* This keeps it to one line, which ends in an ellipsis. */
.one-line { overflow: hidden; text-overflow: ellipsis; white-space: nowrap }

/* This wraps it at --room, where its box would otherwise grow and push its neighbors out of view. One
   letter and its marks can be any width, and are cut off. A room-* class below sets --room, on it or
   on a parent. long_names.tests tries each of them. */
.fitted { display: block; width: max-content; max-width: var(--room); overflow: hidden; overflow-wrap: anywhere; white-space: normal }

/* A phone has to show the rank and the points too. This room includes the "You" badge. */
.room-in-standings { --room: min(34vw, 26rem) }

/* A phone has to show the rank and three numbers too. Badges wrap under the name. */
.room-in-ranks { --room: min(36vw, 28rem) }

/* On a phone each row is a card, with the name between an avatar and the Choose button. Otherwise a
   name and an address share their row with three more columns. */
.room-on-desk { --room: 45vw }
@media (width > 48rem) { .room-on-desk { --room: min(19vw, 18rem) } }

/* The width of a narrow screen's form, less its padding and a chip's button. */
.room-in-form { --room: min(100vw - 8rem, 21rem) }

.narrow-screen { width: 100%; max-width: 28rem; margin-inline: auto; overflow-wrap: anywhere }

.sign-in { width: 100%; max-width: 24rem; margin-inline: auto }
.signed-out { visibility: hidden }
.sign-in-again { width: 26rem; border: 0; background: none; box-shadow: none }
.sign-in-again[open] { display: grid; gap: 1rem }
.sign-in-again > .row { order: -1 }
.sign-in-again::backdrop { background: var(--background) }
fieldset[name=code] { display: contents }
