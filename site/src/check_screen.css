.seal { --gap: .9rem }
.seal p { display: grid; flex: 1 1 14rem; margin: 0 }
.seal strong { font: italic 1.25rem var(--font-heading) }
.seal > :global(svg) {
  flex: none;
  box-sizing: content-box;
  width: 1.4rem;
  height: 1.4rem;
  padding: .7rem;
  border: 3px double currentColor;
  border-radius: 50%;
  color: var(--primary-text);
}
