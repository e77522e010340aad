/* A finger on the plan drags what it touches, so the browser must not take it for scrolling. */
svg { user-select: none; touch-action: none }

.piece { cursor: grab; outline: none }
.handle { cursor: crosshair }
.dragging .piece { cursor: grabbing }
