.welcome {
  --sheep-size: clamp(4.5rem, 12vw, 8rem);
  display: grid;
  grid-template-columns: repeat(auto-fit, minmax(min(100%, 22rem), 1fr));
  place-content: center;
  align-items: center;
  gap: 2rem 3rem;
  max-width: 62rem;
  min-height: 100dvh;
  margin-inline: auto;
  padding: 1.5rem;
}
h1 { font-size: clamp(2.5rem, 7vw, 4rem); line-height: 1; color: var(--primary-text) }
.lead { font: 1.4rem/1.35 var(--font-heading) }
ul { display: grid; gap: .6rem; padding: 0; color: var(--muted-foreground) }
li { display: flex; align-items: center; gap: .6rem; margin: 0 }
