.panorama { position: relative; height: clamp(15rem, 54dvh, 36rem) }

/* Captions pass along the top and counts along the bottom, so the buttons go under the picture. */
.panorama :global(.zoomable-buttons) { top: calc(100% + 0.4rem); bottom: auto }

/* A wider window has room for them beside the ending's own buttons. */
@media (max-width: 68rem) {
  .panorama { margin-bottom: 1.75rem }
}
