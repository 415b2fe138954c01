@import "stet/look";

@palette { color: #1f5fa8; gray: warm }

/* The colors are after Oliver Byrne's Euclid of 1847. */
:root {
  --font-heading: "Iowan Old Style", "Palatino Linotype", Palatino, Georgia, "Liberation Serif", serif;
  --paper: light-dark(#fbf6ea, #1b1916);
  --panel: light-dark(#fffdf8, #23201c);
  --rule: light-dark(#e6ddc8, #3b3730);
  --ink: light-dark(#26221c, #ece6d8);
  --pencil: light-dark(#4a3a1a38, #fff3d92b);
  --compass: light-dark(#9a8f78, #8d8573);
  --blue: light-dark(#1f5fa8, #6fb0f5);
  --gold: light-dark(#d18f00, #f2bd3f);
  --red: light-dark(#c0341d, #ff8a73);
  --green: light-dark(#23703f, #74d198);
  --first: light-dark(#ef8a17, #f59e3a);
  --second: light-dark(#8a5cd0, #b794f6);
  --lifted: 0 2px 10px light-dark(#4a3a1a1a, #0006);
}

.toasts { --toasts-inset: auto auto 3.5rem 1rem; }
