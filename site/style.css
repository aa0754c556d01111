@import "stet/look";

@palette { color: #e2452f; gray: warm }

:root {
  --font-sans: Felt, "Comic Sans MS", sans-serif;
  --font-heading: var(--font-sans);
  --font-size: 17px;
  font-synthesis: none;
}
