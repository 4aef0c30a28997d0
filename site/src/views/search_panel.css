header { display: flex; flex-wrap: wrap; align-items: center; justify-content: space-between; gap: 0.1rem 1rem; margin-block-end: 0.5rem; }
header p { margin: 0; font-size: 0.85rem; }

.group { display: flex; flex-wrap: wrap; align-items: center; gap: 0.2rem 0.3rem; min-height: 1.5rem; }

.features { display: grid; grid-template-columns: repeat(4, minmax(0, 1fr)); gap: 0.6rem; }

@media (max-width: 62rem) {
  .features { grid-template-columns: repeat(2, minmax(0, 1fr)); }
}

@media (max-width: 34rem) {
  .features { grid-template-columns: minmax(0, 1fr); }
}
