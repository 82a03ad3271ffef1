.still-to-pick { --gap: 0.5rem }
.stragglers { margin: 0; padding: 0; list-style: none }

/* A long name wraps, since the organizer has to read all of it. */
.stragglers > li { max-width: 100%; height: auto; margin: 0; font-size: inherit; white-space: normal; overflow-wrap: anywhere }
