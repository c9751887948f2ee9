label.button {
  display: inline-flex;
  position: relative;
}

label.button:has(:focus-visible) {
  outline: 2px solid var(--ring);
}
