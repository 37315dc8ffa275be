@import "stet/look";

@palette { color: #ffc857; gray: cool }

/* The page is always dark. The light colors are only for paper. */
:root {
  --radius: 0.7rem;
  --background: light-dark(white, #0b0c1c);
  --card: light-dark(white, #171a33);
  --popover: light-dark(white, #171a33);
  --muted: light-dark(#eee, #252a4d);
  --border: light-dark(#ddd, #2c3156);
  --muted-foreground: light-dark(#555, #a9aecb);
  --you: hsl(186 80% 58%);
  --rival: hsl(345 90% 72%);
  --gold: #ffc857;
}

.by-you { --bowler: var(--you) }
.by-rival { --bowler: var(--rival) }

.alley {
  display: flex;
  flex-direction: column;
  gap: 0.7rem;
  max-width: 100rem;
  min-height: 100dvh;
  margin: 0 auto;
  padding: 0.7rem 1rem 1rem;
}

.alley > header {
  display: flex;
  align-items: center;
  gap: 0.25rem;
}

h1 {
  margin: 0 auto 0 0;
  font: italic 800 clamp(1.05rem, 4.6vw, 1.6rem) / 1.2 var(--font-heading);
  white-space: nowrap;
}

h1 em {
  color: var(--gold);
  text-shadow: 0 0 1rem rgb(255 170 60 / 0.6);
}

.best {
  margin-right: 0.75rem;
  font-size: 0.9rem;
}

.play {
  display: grid;
  flex: 1;
  grid-template-columns: minmax(220px, 1fr) minmax(0, 20rem);
  gap: 0.7rem;
}

/* A notice takes its room from the lane, so that no control moves when it goes. */
.lane-column {
  display: flex;
  flex-direction: column;
  gap: 0.35rem;
}

/* Any shorter, and the boards' numbers would be too small to read. */
.lane-column > .stage {
  flex: 1;
  min-height: 9rem;
}

.lane-column > .alert {
  margin: 0;
  padding: 0.3em 0.8em;
  font-size: clamp(0.8rem, 2vw, 1rem);
  line-height: 1.2;
}

/* The lane is as tall as the window allows, and the column beside it scrolls if it has to. */
.play > aside {
  display: flex;
  flex-direction: column;
  gap: 0.7rem;
  overflow-y: auto;
  contain: size;
}

/* It's wider than the other dialog, so that a laptop shows all of it. */
dialog:has(.help) { width: 36rem }

@media (max-width: 760px) {
  .alley {
    gap: 0.5rem;
    padding: 0.4rem 0.5rem 0.5rem;
  }
}

/* On a phone that's held sideways, the lane fills the screen and the scores go below it. */
@media (max-height: 500px) and (orientation: landscape) {
  .play {
    flex: none;
    grid-template-rows: minmax(calc(100dvh - 4rem), min-content);
  }

  .alley:has(.play) > .scoreboard { order: 1 }
}

/* The controls go under the lane in an upright window, or if they'd leave it under 220 pixels.
   The 21.7rem is their 20rem, the 0.7rem gap, and the page's 0.5rem of padding on each side. */
@media (max-width: 1000px) and (orientation: portrait), (width < calc(220px + 21.7rem)) {
  .play {
    /* On a short phone, the lane gives up some of its height to keep the buttons in view. */
    --wanted: max(clamp(12rem, 100dvh - 21.5rem, 17rem), 100dvh - 25rem);

    /* A finger on the lane aims, so it leaves some of the window to scroll by. */
    grid-template: minmax(min(var(--wanted), 100dvh - 4rem), min-content) auto / minmax(0, 1fr);
    gap: 0.5rem;
  }

  .play > aside { contain: none }
}
