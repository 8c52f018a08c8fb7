.drops { display: flex; align-items: center; gap: .5rem; white-space: nowrap }
.drop-rule { flex: 1 1 20rem; max-width: 36rem }
