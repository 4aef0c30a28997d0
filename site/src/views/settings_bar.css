.settings { display: flex; flex-wrap: wrap; align-items: center; gap: 0.4rem 0.9rem; }

label { display: flex; align-items: center; gap: 0.45rem; font-size: 0.85rem; white-space: nowrap; }
input { width: 4.2rem; }
select { width: auto; }
button { margin-inline-start: -0.6rem; }

.dated input { width: 5rem; }
.dated input[type="month"] { width: 11.5rem; }
.limited { margin: 0; font-size: 0.85rem; }
