.welcome {
  display: grid;
  grid-template-columns: repeat(auto-fit, minmax(min(100%, 21rem), 1fr));
  gap: 2rem 4rem;
  align-content: center;
  align-items: center;
  max-width: 66rem;
  min-height: 100dvh;
  margin-inline: auto;
  padding: 2rem 1.25rem;
}
.welcome :global(.logo) { width: 3rem; height: 3rem }
h1 { font-size: clamp(2.1rem, 5vw, 3.2rem); line-height: 1.1 }
.lead { font-size: 1.1rem; color: var(--muted-foreground) }
figure { margin: 0 }
figcaption { margin-top: .5rem; color: var(--muted-foreground); font-size: .85rem }
.hint { text-align: center }
