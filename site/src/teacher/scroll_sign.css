/* This shades the table's right edge, and its words are in the gap above, so that nothing moves. */
.more-to-right {
  position: absolute;
  inset: 0 0 0 auto;
  z-index: 10;
  width: 2rem;
  background: linear-gradient(to right, transparent, color-mix(in srgb, var(--primary) 30%, transparent));
  pointer-events: none;
}
.more-to-right small { position: absolute; inset: auto 0 100% auto; display: flex; align-items: center; gap: .25rem; color: var(--primary-text); font-weight: 600; white-space: nowrap }
@media (forced-colors: active) {
  .more-to-right { border-right: 3px dashed }
}
@media print {
  .more-to-right { display: none }
}
