.bed-settings { display: flex; flex-wrap: wrap; align-items: end; gap: 0.5rem 1.25rem; --field-width: 7.5rem }
.bed-settings > :global(div) { flex: 0 1 16rem }
.bed-settings > label { margin: 0 0 0.45rem }
