.inspector { gap: 8px; padding-top: 8px; border-color: color-mix(in srgb, var(--chosen) 55%, var(--border)) }
.inspector > header { flex-wrap: nowrap; align-items: center }
h2 { overflow: hidden; text-overflow: ellipsis; white-space: nowrap }
