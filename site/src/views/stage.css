.stage {
  position: relative;
  grid-area: stage;
  display: flex;
  flex-direction: column;
  min-height: 0;
  overflow: hidden;
  background: radial-gradient(ellipse at 50% 40%, #231b1c, #0c0a0b 78%);
}
.stage :global([role="tablist"]) { flex: none; justify-content: center; margin: 0.3rem 0 0.5rem; border: 0; box-shadow: none }
.view { display: flex; flex: 1; flex-direction: column; min-height: 0; margin: 0; padding: 0 }

/* Most patterns are ready before this appears. */
.busy { position: absolute; top: 0.8rem; right: 1rem; transition: opacity 0.2s 0.35s }
@starting-style { .busy { opacity: 0 } }

.waiting { margin: auto; color: var(--muted-foreground) }
.failure { margin: auto; padding: 1rem; color: #ff8f86; text-align: center }

@media screen and (width < 1080px) {
  .stage { height: 80svh }
}

@media screen and (width < 1080px) and (height > 600px) {
  .stage.pinned { position: sticky; top: 0; z-index: 2; height: 52svh }
}

@media print {
  .stage, .view { display: block; overflow: visible; background: none }
  .stage :global([role="tablist"]) { display: none }
}
