main {
  display: grid;
  grid-template-columns: repeat(auto-fit, minmax(min(20rem, 100%), 1fr));
  gap: 2rem 4rem;
  align-content: center;
  align-items: center;
  max-width: 58rem;
  min-height: 90dvh;
  margin-inline: auto;
  padding: 1.5rem;
}

.pitch { display: grid; gap: 1rem }
.pitch :global(svg) { width: min(16rem, 45vw) }
h1, p { margin: 0 }
h1 { font-size: clamp(1.75rem, 5vw, 2.75rem); line-height: 1.1 }
p { font-size: 1.1rem }
