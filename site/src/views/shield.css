/* It's wide enough for a finger that doesn't come down in quite the same place. */
div {
  position: fixed;
  z-index: 1;
  width: 2.5rem;
  height: 2.5rem;
  translate: -50% -50%;
}
