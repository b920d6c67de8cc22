@import "stet/look";

@palette { color: #c8372d; gray: warm }

:root {
  --ink: #35283a;
  --paper: #fffaf0;
  --font-heading: Georgia, "Liberation Serif", serif;
  --radius: 12px;
}

main {
  display: grid;
  grid-template: minmax(0, 1fr) auto / minmax(0, 1fr);
  height: 100dvh;
  color: var(--ink);
}

#yard {
  grid-area: 1 / 1;
  width: 100%;
  height: 100%;
}

/* The masthead lies over the top of the yard. */
.masthead {
  grid-area: 1 / 1;
  z-index: 1;
  align-self: start;
}
