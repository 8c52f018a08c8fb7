.welcome { display: grid; max-width: none; padding: 0 }
.door { display: grid; align-content: center; padding: 1.5rem }

.pitch {
  --meter: #ffd479;
  display: grid;
  align-content: center;
  gap: 1.5rem;
  padding: clamp(1.5rem, 6vw, 6rem);
  background: var(--deep);
  color: #fff;
}

h1 { font-size: clamp(2.2rem, 4.6vw, 4rem); line-height: 1.05 }
em { color: var(--meter) }
p { max-width: 28rem; font-size: 1.2rem }
ul { max-width: 28rem; padding: 0 }
li { display: flex; align-items: baseline; justify-content: space-between; padding-block: .9rem; border-top: 1px solid #fff3 }

@media (min-width: 56rem) {
  .welcome { grid-template-columns: 1.2fr 1fr; min-height: 100dvh }
}
