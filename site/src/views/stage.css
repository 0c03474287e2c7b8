.stage {
  grid-area: stage;
  display: flex;
  flex-direction: column;
  min-height: 0;
  background: radial-gradient(ellipse at 50% 40%, #231b1c, #0c0a0b 78%);
}
.stage :global([role="tablist"]) { flex: none; justify-content: center; margin: 0.3rem 0 0.5rem; border: 0; box-shadow: none }
.view { display: flex; flex: 1; flex-direction: column; min-height: 0; margin: 0; padding: 0 }
.waiting { margin: auto; color: var(--muted-foreground) }
.room { flex: 1; width: 100%; min-height: 0; user-select: none }
footer { display: flex; flex-wrap: wrap; justify-content: center; gap: 0.3rem 1.4rem; padding: 0.6rem 1rem }
.daytime {
  display: flex;
  gap: 0.8rem;
  align-items: center;
  font-weight: 400;
  font-variant-numeric: tabular-nums;
  color: var(--muted-foreground);
}
.daytime input { width: 11rem }

@media print {
  .stage, .view { display: block; background: none }
  .stage :global([role="tablist"]), footer { display: none }
  .room { height: 250mm }
}
