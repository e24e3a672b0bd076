@import "stet/look";

@palette { color: #c2255c; gray: warm }

:root {
  --ink: #35183a;
  --radius: 14px;
  --font-sans: ui-rounded, "Nunito", "Varela Round", "Trebuchet MS", system-ui, sans-serif;
}

.smiles { display: grid; grid-template-columns: repeat(auto-fill, 18rem); list-style: none; }
