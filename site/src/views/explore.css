/*
 * On a phone the working is below the pictures. So the foot of the second picture stays at the top
 * of the screen, where a step's geometry can be seen while it's varied.
 */
@media (max-width: 30rem) and (min-height: 38rem) {
  .single > .stage { display: contents; }
  .single .pictures { position: sticky; top: calc(-110vw - 7rem); z-index: 1; }
}
