/* Up and down are the browser's, to scroll with, and sideways is ours. */
.slider { touch-action: pan-y pinch-zoom }
.slider > :global(*) { pointer-events: none }
input { display: block; width: 100%; height: 100%; margin: 0 }
