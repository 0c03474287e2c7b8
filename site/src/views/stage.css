.stage {
  grid-area: stage;
  display: flex;
  flex-direction: column;
  min-height: 0;
  background: radial-gradient(ellipse at 50% 40%, #231b1c, #0c0a0b 78%);
}
.waiting { margin: auto; color: var(--muted-foreground) }
.room { flex: 1; width: 100%; min-height: 0; user-select: none }
footer { display: flex; flex-wrap: wrap; justify-content: center; gap: 0.3rem 1.4rem; padding: 0.6rem 1rem }
.daytime {
  grid-template-columns: 6rem 12rem;
  align-items: center;
  font-weight: 400;
  font-variant-numeric: tabular-nums;
  color: var(--muted-foreground);
}
