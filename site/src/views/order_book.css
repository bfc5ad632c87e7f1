.order-book { padding: .9rem 1.1rem; }
.name { display: flex; align-items: center; gap: .6rem; font-weight: 600; }
.name :global(svg.thumbnail) { width: 1.8rem; height: 1.8rem; }
.places { display: flex; flex-wrap: wrap; gap: 0 .6rem; white-space: nowrap; }
