.tools { display: flex; flex-wrap: wrap; align-items: center; gap: 0.5rem }
.edits { display: flex }
.bore { aspect-ratio: 1; border-radius: 50%; background: currentColor }

/* High contrast takes away any background that isn't one of its own colors. */
@media (forced-colors: active) {
  [aria-pressed="false"] .bore { background: ButtonText }
}
