/* Its width decides between the two layouts, at the same figure as in art/layout.stet. */
.bench { container-type: inline-size; overflow: hidden }

.layers {
  position: relative;
  height: clamp(300px, 38vh, 400px);
  background: radial-gradient(ellipse at 55% 40%, #2a2550, transparent 75%);
}

.hair, .stage { position: absolute; width: 100%; height: 100% }
.stage { cursor: grab; touch-action: pan-y }
.stage:focus-visible { border-radius: 13px; outline: 2px solid var(--brass); outline-offset: -2px }
.stage.over-pin { cursor: ew-resize }

/* After the verdict each braid has two ribbons, which need the full height. */
@media (min-width: 1061px) and (max-height: 800px) {
  .playing .layers { height: clamp(240px, 50vh - 85px, 300px) }
}

@container (width < 640px) {
  .layers { height: 282px }
}
